// How far down the page the eye carries from one word to another.
import ./poem { Poem }

// The eye doesn't connect different words that are more lines apart than this.
pub const reach = 4

pub fn are_near(poem: Poem, above: Size, below: Size) -> Bool {
  poem.words[below].line - poem.words[above].line <= reach
}
