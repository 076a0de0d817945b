import ../rules/catalog { EditionId }
import ../state

pub view EditionSelect(edit chosen: EditionId?, editions: [EditionId]) {
  <label>
    "Edition"
    <select required value={edit @chosen}>
      <option value="">"Choose…"</option>
      for id in editions key id {
        <option value="{id}">{state.catalog.edition(id).name()}</option>
      }
    </select>
  </label>
}
