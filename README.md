# Whose Minus Sign

Physics papers often define the same quantity with different signs or factors. This web app is a theory group's reference of those differences. A researcher records a *link*, which says that a quantity in one paper equals a fraction times its counterpart in another, and how they checked. The app multiplies along chains of links to convert a quantity, or a whole formula, between any two papers.

A link that contradicts the accepted ones is *held* out of every conversion. The Clashes screen shows the loop that it fails to close, and the group's leader settles it by *retiring* a link. A formula that's ticked "Holds in every paper" checks the links too, and is listed on Clashes if it fails.

## Try a conversion
Start the app. This needs Node 22.15 or later.

    ADMIN_EMAIL=you@example.com ADMIN_PASSWORD=a-long-password stet run --watch

1. Open http://127.0.0.1:8081, and sign in with that address and password. You're the group's leader.
2. Press "Try it with a sample", and then "Load it".
3. Choose Birrell & Davies in From, and Carroll in To.

| Quantity | Factor | Chain |
|-|-|-|
| Metric | −1 | Through Wald |
| Ricci scalar, marked "Disputed" | 1 | Through Weinberg, MTW |
| Riemann tensor | −1 | Compared directly |

So Birrell & Davies's metric is −1 times Carroll's. Levi-Civita symbol, Quartic coupling and SU(3) generators aren't connected yet. Click a row to see its links. "Copy as LaTeX" copies the three equations, after the line `% Disputed: Ricci scalar`.

The Ricci scalar is disputed because one of the sample's links is wrong on purpose, and you can retire it on Clashes. To add colleagues, invite them on People, or let them in there once they've made an account. `stet run` prints each mail in place of sending it.

## What's proved
`stet prove --thorough` proves these for every input. They're about what the server saves and sends, and not what the page draws.
- Factors are exact and never zero, and are read back as they were saved. That cancelling leaves no remainder is checked on every call.
- Two papers convert whenever a chain of accepted links joins them, by the product along a shortest one. Every such chain gives the same factor, and converting there and back gives one.
- A member's valid link is saved as it was sent. It's held exactly when a chain of accepted links contradicts it, and Clashes is sent every held link with such a chain.
- Only a leader retires a link, and what they were told would happen to the links and formulas is what happens.
- The people who are picked for a retirement's mail are just the link's author and commenters, apart from that leader. None is mailed while they're disabled or waiting. That each one's mail is queued and arrives is only tested.
- A converted formula has the same value as the recorded one, term by term, if its fixed TeX means the same in both papers, and it converts back. A ticked formula is on Clashes exactly when it fails between some two papers.
- Only people who have been let in change the reference. Only whoever added something, or a leader, edits or removes it, and only a leader edits a paper or a quantity that others' links or formulas use. No link or comment is edited or deleted.

The proofs take the library's word for who the caller is, for the JSON and the disk, and that changes happen one at a time and are saved whole. That last part is what keeps out the second of two clashing links that are sent at once. No proof rules out a panic or a slow call.

## What's only tested
`stet test --thorough --scripts` tests the rest, and needs Chromium.
- All that the page does is only tested, including the symbols, the maps, the pickers and the copied LaTeX.
- The "Disputed" marks, the counts and the order of the clashes are compared with plain models. That factors are in lowest terms is tested too.
- Tests try each route as each role, to see that outsiders learn nothing and that no request makes the server panic.
- Names are kept distinct by a check at each save, which is tested.
- Simulations cover races, crashes, lost replies and a mail server that's down.
- The scripts in test/ check the built server against Python's fractions, with up to 9,000 links.

Nothing checks the sample's physics, so look in the books before you rely on it.

## Known limits
- A disabled or demoted leader's invitations still work, until they're withdrawn on People.
- A leader can let in two people with one name, whose links then show the same author. People marks them "Shared name".
- Any member can change a paper's notation, and no history is kept. Changing `g` to `-g` changes the sign that a colleague's link appears to give.
- Removing a paper removes colleagues' notations, with no warning.
- A link or a formula isn't refused if its papers or quantities were edited while its form was open, even if their names were swapped.
- A quantity's screen and the form for a link don't warn of a failing formula.
- A missing paper's name can choose one that contains it. Clicking a filled picker and pressing Enter chooses the first paper.
- A reload empties the formula form, and an open Retire dialog goes if its loop gets shorter.
- Copied LaTeX joins `$\pi$G` into `\piG`, so type `\pi G`.
- Some symbols look alike on the screen, such as `\sqrt[3]{2}G` and `\sqrt[3]{2G}`. The copied LaTeX tells them apart.
- A crowded map leaves some factors out, and says so. The table of links has them all.
- With hundreds of held links, Clashes and a wrong link's screen take several seconds. So does Clashes with 60 very long loops.
- A quantity has no size limit, and long chains are slow. With 480 papers in one, saving a link took 2 s and working out a retirement 14 s.
- A SITE_URL with a query gives mail with no usable address.
- A leader's top bar is too wide for windows of about 770 to 1,000 pixels.

## Finding your way
NOTES.md has the rules, and AGENTS.md says how to work here.
- share/ has the fractions and formulas, and src/core/ finds chains and decides which links are held.
- src/state.stet has the saved data. access.stet says who may read it, changes.stet changes it, and every change has to pass rules.stet. After changing a saved type, run `stet accept`.
- Most other files in src/ export what the screens in site/src/ call. Those that end in _meaning.stet define what the exports claim.
- The page uses Stet's own parts, but there's none for a graph or for TeX, so link_map.stet and tex.stet are ours. A loop's map isn't zoomable, since its links are listed beside it. The picker is a plain `Combobox` and not a `SearchableSelect`, since its choice usually lives in the address.

## Putting it online
Stet's pages are experimental, and `stet doc KNOWN.pages` lists their known bugs.

For a hosting service, run `stet release --verify --target x86_64-linux-gnu` and then `stet deploy docker`, which adds a Dockerfile and out/backup. Ship everything in out/, and give it these settings. `stet doc DEPLOY BACKUPS` has the rest.
- HOST=0.0.0.0 serves other machines, and PORT is 8080 by default. HOSTS lists the names that people call it by, separated by commas, such as notes.example.com or a router's nas.lan or nas.fritz.box. The server refuses any other, apart from an address or a local name such as localhost.
- STET_BEHIND_PROXY=https says that a proxy in front of it handles TLS. With no proxy, as on a local network, set it to `none`. Passwords and cookies then travel unencrypted.
- DATA is the folder that it saves in, which has to be on a disk that lasts. After the first start, set DATA_THERE=1, so that it won't start empty if that disk is missing. Back it up with `out/backup --from FOLDER --to NEW_FOLDER`, and never with cp.
- ADMIN_EMAIL and ADMIN_PASSWORD add a leader. Use an address that's yours, since its mail can reset the password. If no leader can sign in, a new address adds another.
- SMTP is the mail relay's HOST:PORT, and SMTP_LOGIN is user:password@HOST if it needs a login. MAIL_FROM is the sender's address, and SITE_URL is where a mail's links lead.
- A retirement's mail is kept until the relay takes it, so it goes out late if the relay was down or these settings were wrong. One that the relay refuses is tried again every few minutes, until its recipient is disabled. If the server is killed just as the relay takes a mail, that's sent again with the same Message-ID, by which many mailboxes hide the second copy.
