// The whole register, which is saved as one value.
import email { Email }
import json { Json }
import ./buyer { Buyer }
import ./catalog { Catalog }
import ./correction { Correction, CorrectionId }

pub data Book is Json {
  catalog: Catalog = Catalog {},
  corrections: Map<CorrectionId, Correction> = Map(),
  // An address is kept in lower case, so each person has one entry however it was typed.
  buyers: Map<Email, Buyer> = Map(),
}
