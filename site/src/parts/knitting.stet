// Draws Fair Isle knitting, a stitch at a time.

// A motif is one repeat of a chart, from the top. Each letter is a yarn, and a dot is the ground.
const motifs: List<List<Text>> = [
  [
    "bbbbbbbb", "........", "a...c...", ".a.....a", "..a.a.a.", "c..aaa..", "..a.a.a.", ".a.....a",
    "a...c...", "........",
  ],
  [
    "b.b.b.b.", "........", "....a...", "...aaa..", "..a.a.a.", "...aaa..", ".aa.a.aa", "c...a...",
    "........", "b.b.b.b.",
  ],
  [
    "a.......", "aa.....a", ".aa...aa", "..aa.aa.", "c..aaa..", "cc..a..c", ".cc...cc", "b.cc.cc.",
    "bb.ccc.b", ".bb.c.bb",
  ],
  [
    "bb..bb..", "........", "...aaa..", "..a...a.", "ca..c..a", "..a...a.", "...aaa..", "........",
    "..bb..bb", "........",
  ],
]

// A square of knitting that stands for a pattern. The same number always gives the same one.
pub view Swatch(number: Int) {
  live look = (number - 1).floor_mod(motifs.size)

  <svg
    class="knitting swatch colorway-{@look}"
    viewBox="0 0 330 92"
    preserveAspectRatio="xMidYMid slice"
    aria-hidden="true"
  >
    <Stitches motif={motifs[@look]} width={33}/>
  </svg>
}

// A strip of knitting as wide as what it's in.
pub view Band() {
  <svg class="knitting band" aria-hidden="true">
    <pattern
      id="band"
      width="80"
      height="90"
      patternUnits="userSpaceOnUse"
      patternTransform="scale(0.6)"
    >
      <Stitches motif={motifs[0]} width={8}/>
    </pattern>
    <rect width="100%" height="100%" fill="url(#band)"/>
  </svg>
}

view Stitches(motif: [Text], width: Int) {
  <path class="yarn-ground" d={outline(motif, width, '.')}/>
  <path class="yarn-a" d={outline(motif, width, 'a')}/>
  <path class="yarn-b" d={outline(motif, width, 'b')}/>
  <path class="yarn-c" d={outline(motif, width, 'c')}/>
}

// Each stitch is a V, 10 wide and 9 high.
fn outline(motif: [Text], width: Int, yarn: u8) -> Text {
  var path = ""
  for y, row in motif {
    for x in 0..width {
      if row[x % row.size] == yarn { path.add("M{10 * x + 2} {9 * y + 1}l2 6m2 0l2 -6") }
    }
  }

  path
}
