// The words that a chart may use, and some that it never may.
import ./run_output { Charts }

const not_letters = ascii_set_where(c => c is not 'a'..='z')

const approvals: List<Text> = [
  "safe", "secure", "solid", "bomber", "sound", "strong", "good", "fine", "ok", "hold", "held",
  "trust", "protected", "adequate", "pass",
]

pub fn expect_no_approval(text: Str) {
  lower = text.lower_ascii()
  for word in lower.split_in(not_letters) {
    expect not approvals.any(approval => word.starts_with(approval))
  }
}

// A list of approvals can't be complete, so this is every word that a chart may use. Before you add
// one, see that its sentence doesn't vouch for a placement or the ice.
const known_words = """
  a about and another any are as at be because belayer below by can centimeter classroom climb
  climber clipped described don each ending ends every fall falls far feet first force forces
  friction from ground has hatching height high how ice if impact in injure into is it judge kg kn
  knows leave ledge ledges length lift longer longest m means misses model new no none not nothing o
  of on once one only out peak peaks placement pull pulled pulling pulls reach real room rope row s
  screw screws shown since slack slowing some something stretch strike strikes summary t that the
  their this to too top under up use was with without worst x xx zoomed
  """

pub fn expect_only_known_words(made: Charts) {
  for text in [made.text] + run_output.labels_in(made.picture) {
    lower = text.lower_ascii()
    for word in lower.split_in(not_letters) {
      expect word.is_empty() or known_words.words().has(word)
    }
  }
}
