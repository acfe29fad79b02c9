# Notes

## Rules that always hold
Who may do what:
- Only people who have been let in read or change the reference, since notes can describe unpublished work. Nothing of it is shown or mailed to a visitor, or to someone who is waiting or disabled, and no reply to them depends on the members' names.
- A researcher reads all of it, and adds papers, quantities, links, comments and formulas, always under their own account. Any member may change any paper's notation.
- Only a leader retires a link, lets people in, gives roles or sees email addresses. A leader can demote or disable another, but not themselves.
- Only whoever added a paper, a quantity or a formula, or a leader, edits or removes it. While someone else's link or formula mentions a paper or a quantity, only a leader edits it, and while anyone's does, nobody removes it. Held and retired links count. An edit or a removal that races such a link or formula is saved before it, or not at all, and after a removal the link or formula is refused.
- No link, comment or formula is ever edited, and no link or comment is deleted.

Factors and links:
- A factor is an exact fraction, and never zero. Nothing is rounded, however long the chain, so converting there and back always gives one.
- Accepted links never contradict each other, and no conversion uses a held or a retired link.
- A link is held exactly when a chain of accepted links contradicts it, and is shown with that whole loop. Of two clashing links that are sent at the same moment, one is accepted and the other is held.
- An accepted link stays accepted until a leader retires it. It then stays retired, with who retired it and why, and held links that no longer clash are let in, oldest first.
- What the leader was told that a retirement would do, to links and to formulas, is what it does.
- A link joins two different papers that exist, and has a note on how it was checked. A valid one is saved as it was sent.
- A retirement that isn't saved mails nobody, and whether mail can be sent never changes whether one is saved, or what it does.

Formulas:
- A converted formula is exact, uses only accepted links, and converts back to the formula as recorded. Its terms keep their sides and order, and nothing is merged or rescaled. If any of its quantities doesn't convert, none is shown.
- A formula is on Clashes exactly when it fails between some two papers. It fails between two if it's ticked "Holds in every paper", all its quantities convert between them, and its terms aren't all multiplied by the same number. Neither paper need be its source.
- No formula changes a link's status or a quantity's factor.

Names and what's shown:
- No paper, quantity or formula is given the name of another of its kind. No researcher or leader changes their name to another's, even one who's disabled or only invited. Saved data that already has namesakes still opens.
- Typing a whole name never chooses a paper or a quantity that has a different name.
- Every equation has its papers the right way round, and a factor on the screen never reads as another number.
- No accent, and no script or bold font, vanishes from a symbol or moves to another letter.

## Other rules
Names:
- Names are the same whatever their case or spacing. A no-break or thin space counts as a space, and an invisible character, such as a soft hyphen, as nothing. Splitting a word or joining two makes a new name, and so does a letter that only looks alike, such as a Cyrillic A.
- Two papers or quantities that old data gives one name both stay, and editing either means renaming it.
- Joining, being invited, and renaming while waiting take any name, and anyone may change the case or spacing of their own. People marks every account whose name another has with "Shared name".
- In a field that picks a paper or a quantity, its whole name offers it first, and Tab or Enter chooses it. Namesakes are both offered, with an exact match first, and where neither is closer, Enter chooses the first and Tab neither. "In terms of" keeps its paper until another is chosen.

Links and conversions:
- A factor is typed as a whole number or a fraction, with up to 12 digits above and below the line. So i, π and √2 are refused, and so is a decimal, since 0.333 is rarely what was meant.
- A conversion goes by a chain with the fewest links.
- A conversion is disputed if letting a held link in could change its factor. That's when its chain shares a link with any loop through the held link, and not only the one that's shown. It's also disputed by each formula that has its quantity and fails between those two papers, and it names them.
- A converted formula is disputed if any of its quantities' conversions is. Its LaTeX, and Convert's, begins with a line `% Disputed: NAME` for each disputed quantity, by name.
- An accepted link's screen has only the clashes whose shown loop it's in.
- When others' links or formulas stop whoever added a paper or a quantity from editing it, their screen says so in place of the Edit button, and a form that was already open is refused in the same words. Nobody else is told.
- A leader can load the sample only while there are no papers or quantities, and its links are in that leader's name.

Retiring:
- A retirement is refused if the quantity's links have changed since the leader saw them, or if the formulas that would begin or stop failing aren't those that they were told of. One that would only fail between other papers than before neither begins nor stops.
- Retiring a link, accepted or held, mails its author and everyone who had commented on it by then, once each, but not the leader who retired it. Nothing else that happens to a link mails anyone. Someone who is disabled or waiting when their mail is tried never gets it, even if they're let in again.
- That mail's subject is `Retired: QUANTITY, link NUMBER`. It's plain text, with the link as it was recorded (`PAPER = FACTOR × PAPER`, in lowest terms), the leader's name, their whole reason and the address of the link's screen. Its names are those at the time of sending. Retiring doesn't wait for it, and it outlasts a restart. Where other mails are printed in place of being sent, so is this one.

Formulas:
- A formula has a name, a paper, a note and two sides of up to six terms, with at least one quantity among them. An empty side is 0, and has no term to be multiplied.
- A term has a coefficient that's typed as a factor is, optional fixed TeX, and up to four different quantities, each with a whole power from -9 to 9 that isn't 0. A formula's name, note and fixed TeX may be as long as a quantity's name, a link's note and a symbol.
- Where a quantity in a formula's source is f times the chosen paper's, its term's coefficient is multiplied by f to its power. A coefficient that changed is highlighted with its sign, so a first term that has become plain P is shown as +P.
- Clashes lists each failing formula once, after the held links, by name, and its badge counts both. It shows the alphabetically first pair of papers that the formula fails between, ignoring case and accents. Once it has shown 500 links in formulas' chains, each later formula has a button that shows its own.

Drawing:
- A symbol such as `n - 1` or `8\pi G` is put in brackets, so that a factor is read as multiplying all of it. In a formula that goes for fixed TeX too, and a slash also calls for them, as does a power on anything but a single letter. An accent or a font that's shown as typed doesn't.
- A TeX command that the page doesn't know is shown as typed, with the braces of each group that directly follows it, also when it's nested or in an index. What's inside them is shown as usual, as in `\frac{λ}{4!}`, and a space keeps it apart from a Latin letter after it, as in `\ddot a`. The only other braces that are shown are those of an accent or a font that can't be drawn.
- An accent is drawn if it's over one letter, and an outer one goes above an inner one. Over anything else, such as several letters, a letter with an index or one that was typed as "ā", it's shown as its command, with braces round what it's over.
- `\mathcal` and `\cal` are drawn as script, and `\mathbf` and `\bf` as upright bold. As in TeX, an inner font wins, even `\mathrm`, and `\cal` and `\bf` last until their group or their dollar signs end. The copied LaTeX has braces added where they'd otherwise run on. Script over a digit or a Greek letter is shown as typed, as is a font that would show on no letter.
- In a window from 390 pixels wide, a number of up to 12 digits stays on one line, with its sign beside it. That goes for each half of a fraction, and for a number in a symbol or fixed TeX. Names wrap to make room, and a longer number may wrap too.
- On every map, a mark is whole and centered on its own line, and no other line, mark or name touches it. A mark that has no such place is left out, the map says so, and the line still opens its link. A long factor or name ends in "…".

Speed:
- With 150 papers, 9,000 links and 50 formulas, each screen answers within a second, apart from the limits that README.md lists.
