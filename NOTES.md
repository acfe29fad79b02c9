# Notes

## Open questions
There are none.

## Rules that always hold
Who may do what:
- Only people who have been let in read the reference, since notes can describe unpublished work. A visitor, or someone who has joined and is still waiting, sees nothing of it and changes nothing in it.
- A researcher reads all of it, adds papers and quantities, writes down a paper's notation, records links and discusses them, and adds formulas.
- Only whoever added a paper or a quantity, or a leader, can edit or remove it.
- No researcher can edit a paper or a quantity that someone else's link or formula mentions, even a held or a retired link. An edit that's sent at the same moment as such a link or formula is saved before it, or not at all.
- Any member may change a paper's notation, whatever links and formulas use it.
- Only a formula's author, or a leader, removes it.
- Only a leader retires a link. A researcher can't take back their own, but can say what went wrong in its discussion.
- Only a leader lets people in, gives roles, or sees email addresses.
- Nobody records a link, retires one, adds a formula or comments from someone else's account.
- A researcher or a leader can't change their name to one that another researcher or leader has, even one who's disabled or only invited.
- No reply to a visitor or a waiting person depends on the members' names. So joining, and renaming while waiting, take any name.
- Saved data opens even if two accounts in it share a name.

Factors and links:
- A factor is an exact fraction, and never zero. Nothing is rounded, however long the chain.
- Converting there and back always gives one.
- A factor on the screen never reads as another number.
- Accepted links never contradict each other, so every chain between two papers gives the same factor.
- A link is held exactly when a chain of accepted links contradicts it. Of two clashing links that are sent at the same moment, one is accepted and the other is held.
- No conversion uses a held or a retired link.
- Every held link is shown with the whole loop that it fails to close.
- An accepted link stays accepted until a leader retires it.
- After a retirement, held links that no longer clash are let in by themselves, oldest first, and what the leader was told would happen is what happens.
- A valid link is saved as it was sent, and every equation that's shown has its papers the right way round.
- A link joins two different papers that exist, and has a note on how it was checked.
- No link or comment is ever edited or deleted, and a retired link stays retired, with who retired it and why.

Names and symbols:
- Typing a whole name never chooses a paper or a quantity that has a different name.
- No accent, and no script or bold font, vanishes from a symbol or moves to another letter.

Formulas:
- A converted formula is exact, uses only accepted links, and converts back to the formula as recorded. Its terms keep their sides and order, and nothing is merged or rescaled.
- If any of a formula's quantities doesn't convert, no converted formula is shown.
- A formula is on Clashes exactly when it fails between some two papers. It fails between two if it's ticked "Holds in every paper", all its quantities convert between them, and its terms aren't all multiplied by the same number. Neither paper need be its source.
- No formula changes a link's status or a quantity's factor.
- A formula is never edited, and its paper and quantities can't be removed while it exists. Of a formula and such a removal that are sent at the same moment, exactly one is saved.
- The formulas that a leader was told would begin or stop failing are the ones that do.

Mail:
- A retirement that isn't saved mails nobody.
- Whether mail can be sent never changes whether a retirement is saved, or what it does.
- Nothing of the reference is mailed to someone who is disabled or waiting.

## Other rules
- A quantity has no size limit. The work grows faster than its links do, and README.md has the figures.
- Factors are fractions only, so i, π and √2 are refused.
- A factor is typed as a whole number or a fraction, with up to 12 digits above and below the line. A decimal is refused, since 0.333 is rarely what was meant.
- In every field that picks a paper or a quantity, text that would be refused as a duplicate of its name offers it first, and Tab or Enter chooses it, even if another name contains it. If old data has two with that name, both are offered, with an exact match first. Where neither is closer, Enter chooses the first and Tab neither.
- A quantity's "In terms of" is such a field. It keeps its paper until another is chosen.
- In an equation, a symbol such as `n - 1` or `8\pi G` is put in brackets, so that the factor is read as multiplying all of it.
- A TeX command that the page doesn't know is shown as typed, with the braces of each group that directly follows it, also when it's nested or in an index. What's inside them is shown as usual, as in `\frac{λ}{4!}`, and a space keeps it apart from a Latin letter after it, as in `\ddot a`. The only other braces that are shown are those of an accent or a font that can't be drawn.
- An accent is drawn if it's over one letter, and an outer one goes above an inner one. Over anything else, such as several letters, a letter with an index or one that was typed as "ā", it's shown as its command, with braces round what it's over. That doesn't change the symbol's brackets.
- `\mathcal` and `\cal` are drawn as script, and `\mathbf` and `\bf` as upright bold. As in TeX, an inner font wins, even `\mathrm`, and `\cal` and `\bf` last until their group or their dollar signs end. The copied LaTeX has braces added where they'd otherwise run on. Only Latin letters come in script, so over a digit or a Greek letter the command is shown as typed, as is a font that would show on no letter.
- A link isn't refused because its papers or its quantity were edited while its form was open, and nor is a formula.
- A conversion goes by a chain with the fewest links.
- A conversion is marked as disputed if letting a held link in could change its factor. That's when its chain shares a link with any loop through the held link, and not only the one that's shown. It's also disputed if a formula that has its quantity fails between those two papers, and it names that formula.
- In a window from 390 pixels wide, a number of up to 12 digits stays on one line, with its sign beside it. That goes for each half of a fraction, and for a number in a symbol or fixed TeX. Names wrap to make room, and a longer number may wrap too.
- On every map, a mark is whole and centered on its own line, and no other line, mark or name touches it. A mark that has no such place is left out, the map says so, and the line still opens its link. A long factor or name ends in "…".
- An accepted link's screen has only the clashes whose shown loop it's in.
- A retirement is refused if the quantity's links have changed since the leader saw them, or if the formulas that would begin or stop failing aren't those that they were told of. One that would only fail between other papers than before neither begins nor stops.
- Retiring a link, accepted or held, mails its author and everyone who had commented on it by then, once each, but not the leader who retired it. Nothing else that happens to a link mails anyone, and nor do retirements from before there was such mail.
- Someone who is disabled or waiting when that mail is tried isn't mailed, nor later if they're let in again.
- That mail's subject is `Retired: QUANTITY, link NUMBER`. It's plain text, with the link as it was recorded (`PAPER = FACTOR × PAPER`, in lowest terms), the leader's name, their whole reason and the address of the link's screen. Its names are those at the time of sending, as on that screen.
- Retiring doesn't wait for the mail. That's tried until the mail server takes it, also after a restart, and waits if the mail settings are missing. Where other mails are printed in place of being sent, so is this one.
- A leader can load a sample of textbooks, but only while there are no papers or quantities. Its links are in that leader's name, and one is wrong on purpose.
- No two papers have the same short name, and no two quantities or formulas the same name, whatever their case or spacing. A no-break or thin space counts as a space, and an invisible character, such as a soft hyphen, counts as nothing. If an earlier release let such a pair in, both stay, and editing either means renaming it.
- A paper or a quantity can't be removed once a link mentions it, even a retired link.
- Once others' links or formulas stop whoever added a paper or a quantity from editing it, their screen says so in place of the Edit button, and a form that was already open is refused in the same words. Other researchers never could edit it, and aren't told.
- People's names are compared as papers' short names are. Changing only the case or spacing of your own is always allowed, even if you have a namesake. Splitting a word or joining two makes a new name, or else "A nn" could become "Ann". Letters that only look alike, such as a Latin and a Cyrillic A, count as different.
- A leader can invite someone under any name.
- People marks each account whose name another has with "Shared name", whether it's waiting, invited, disabled or in the group.
- A formula has a name, a paper, a note and two sides of up to six terms, with at least one quantity among them. An empty side is 0, and has no term to be multiplied.
- A term has a coefficient that's typed as a factor is, optional fixed TeX, and up to four different quantities, each with a whole power from -9 to 9 that isn't 0. A formula's name, note and fixed TeX may be as long as a quantity's name, a link's note and a symbol.
- Where a quantity in a formula's source is f times the chosen paper's, its term's coefficient is multiplied by f to its power. A coefficient that changed is highlighted with its sign, so a first term that has become plain P is shown as +P.
- In a formula, a symbol or fixed TeX gets the brackets that it would in an equation, and also if it has a slash. A symbol with a power gets them unless it's a single letter.
- Clashes lists each failing formula once, after the held links, by name, and its badge counts both. It shows the alphabetically first pair of papers that the formula fails between. That order ignores case and accents.
- Once Clashes has shown 500 links in formulas' chains, each later formula has a button that shows its own, so that the screen opens quickly.
- A converted formula is disputed if any of its quantities' conversions is. Its LaTeX, and Convert's, begins with a line `% Disputed: NAME` for each disputed quantity, by name.
- With 150 papers, 9,000 links and 50 formulas, each screen answers within a second.
