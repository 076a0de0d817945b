import ../rules/correction { Wording }
import ../rules/describe
import ../rules/letters { Entry }

// What the page says, and what it should say. Once that's withdrawn, the page was right after all,
// unless another correction has taken its place.
pub view Change(
  wording: Wording,
  is_withdrawn: Bool = false,
  is_reminder: Bool = false,
  replacement: Str? = none,
) {
  <dl class="change">
    if is_withdrawn {
      <dt>"Ignore"</dt>
      <dd><del>{wording.right}</del></dd>
      if replacement is some(text) {
        <dd class="replacement">{text}</dd>
      } else {
        <dt>"Keep to"</dt>
        <dd><ins>{wording.wrong}</ins></dd>
      }
    } else if is_reminder {
      <dt>"Keep to"</dt>
      <dd><ins>{wording.right}</ins></dd>
    } else {
      <dt>"It says"</dt>
      <dd><del>{wording.wrong}</del></dd>
      <dt>"It should say"</dt>
      <dd><ins>{wording.right}</ins></dd>
    }
  </dl>
}

// One correction in a letter. A slip is for a single edition, so it needn't name the copies.
pub view EntryView(entry: Entry, names_copies: Bool = true) {
  <div class="entry" class.withdrawn={entry.is_withdrawn}>
    <h3>{entry.heading()}</h3>
    <p class="detail">{entry.sizes}</p>
    if not entry.reason.is_empty() { <p class="detail">{entry.reason}</p> }
    if entry.precedence() is some(text) { <p class="detail precedence">{text}</p> }
    for index, version in entry.versions key index {
      <div class="version">
        if names_copies and not version.copies.is_empty() {
          <p class="detail">"In {version.copies.join("; ")}"</p>
        }
        if entry.narrowing(version) is some(text) { <p class="detail">{text}</p> }
        <p class="place">{version.wording.place}</p>
        <Change
          wording={version.wording}
          is_withdrawn={entry.is_withdrawn}
          is_reminder={entry.is_reminder}
          replacement={entry.replacement()}
        />
      </div>
    }
  </div>
}

// Tells the designer of any wording that the reader won't find in their own language.
pub view MissingWording(entries: [Entry]) {
  for entry in entries if not entry.untranslated.is_empty() {
    <p class="alert warning missing-wording">
      <span>
        <a href="#corrections/{Int(entry.id)}">"No. {entry.id}"</a>
        " has no {describe.listed(entry.untranslated)} wording yet, so this quotes the original."
      </span>
    </p>
  }
}
