import ../rules/correction { Wording }

// What the page says, and what it should say. Once that's withdrawn, the page was right after all.
pub view Change(wording: Wording, is_withdrawn: Bool = false) {
  <dl class="change">
    if is_withdrawn {
      <dt>"Ignore"</dt>
      <dd><del>{wording.right}</del></dd>
      <dt>"Keep to"</dt>
      <dd><ins>{wording.wrong}</ins></dd>
    } else {
      <dt>"It says"</dt>
      <dd><del>{wording.wrong}</del></dd>
      <dt>"It should say"</dt>
      <dd><ins>{wording.right}</ins></dd>
    }
  </dl>
}
