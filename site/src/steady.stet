// Words that change, but mustn't move a Call button from under a finger. While a diary is open, the
// styles lay out the longest that they can be, unseen, and the real words lie over that.

// No tree lasts beyond 31 minutes, and no scent goes 100 meters, so a number in a diary has at most
// two digits. "20 minutes 20 seconds" has both units, both plurals and no 1, which is narrow in
// some of the page's fonts. Amani and the southwest have the longest names.
pub table Words | longest: Str {
  story         | "After 100 mouthfuls, Amani finds the pickings poor. She finds nothing good upwind, and circles back."
  wind          | "Wind from the southwest"
  age           | "This tree has died, 20 minutes 20 seconds old."
  cause         | "A tree bitten by Amani"
  detail        | "20 minutes 20 seconds ago, from 20 m to the southwest"
}

pub view Steady(words: Words, children: view()) {
  <span class="steady" data-longest={words.longest}><span>children()</span></span>
}
