import ../rules/correction { Wording }
import ../rules/describe
import ../rules/entry { Entry, Kind }
import ../rules/letters

// What a copy says, and what to knit instead.
pub view Change(kind: Kind, wording: Wording, replaced_by: Str? = none) {
  <dl class="change">
    for index, line in letters.advice(kind, wording, replaced_by) key index {
      match line {
        :avoid(label, words) => { <dt>{label}</dt><dd><del>{words}</del></dd> }
        :knit(label, words) => { <dt>{label}</dt><dd><ins>{words}</ins></dd> }
        :see(text) => <dd class="replacement">{text}</dd>
      }
    }
  </dl>
}

// One correction in a letter. A slip is for a single edition, so it needn't name the copies.
pub view EntryView(entry: Entry, names_copies: Bool = true) {
  <div class="entry" class.withdrawn={entry.kind == :follow_up}>
    <h3>{letters.heading(entry)}</h3>
    <p class="detail">{entry.sizes}</p>
    if not entry.reason.is_empty() { <p class="detail">{entry.reason}</p> }
    if letters.precedence(entry) is some(text) { <p class="detail precedence">{text}</p> }
    for index, version in entry.versions key index {
      <div class="version">
        if names_copies and not version.copies.is_empty() {
          <p class="detail">"In {version.copies.join("; ")}"</p>
        }
        if letters.narrowing(entry, version) is some(text) { <p class="detail">{text}</p> }
        <p class="place">{version.wording.place}</p>
        <Change
          kind={entry.kind}
          wording={version.wording}
          replaced_by={letters.replacement(entry)}
        />
      </div>
    }
  </div>
}

// Tells the designer of any wording that the reader won't find in their own language.
pub view MissingWording(entries: [Entry]) {
  for entry in entries if not entry.untranslated.is_empty() {
    <p class="alert warning missing-wording">
      <span>
        <a href="#corrections/{Int(entry.id)}">"No. {entry.id}"</a>
        " has no {describe.listed(entry.untranslated)} wording yet, so this quotes the original."
      </span>
    </p>
  }
}
