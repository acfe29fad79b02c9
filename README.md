# Whose Minus Sign

A theory group's reference of how papers' conventions differ. Researchers record that a quantity in one paper equals a signed fraction times its counterpart in another, with a note on how they checked. The app multiplies along those links to convert between any two papers, and copies the result as LaTeX. A link that disagrees with an existing chain is held out of every conversion, and the leader is shown the whole loop, and what retiring each link in it would change.

    ADMIN_EMAIL=you@example.com ADMIN_PASSWORD=a-long-password stet run --watch

Open http://127.0.0.1:8081 and sign in with those, as the group's leader. The first screen offers a sample of textbooks, with one clash to settle. Anyone can make an account, with a code that's mailed to them (`stet run` prints the mail), and then waits until a leader lets them in at People. Leaders can also invite people, and can demote or disable each other. With no settings the server still starts, but has no leader. The tests and `--watch` need Node 22.15 or later.

NOTES.md has the rules and the open questions.

## What's proved
`stet prove --thorough` proves these for every input, of calls that return.

About any quantity's links (src/core/ and share/factor.stet):
- Multiplying and inverting factors is exact, at any size, and no factor is zero. That cancelling a common divisor leaves no remainder is checked on every call.
- A conversion's factor is the product along a chain of accepted links, so it uses no held or retired one. There's a conversion whenever there's such a chain.
- Every loop of accepted links multiplies to one, so every chain between two papers gives the same factor.
- Whatever converts one way converts back, and the two factors multiply to one.
- A new link is held if a chain of accepted links contradicts it, and otherwise it's accepted. Every held link has such a chain, also after a retirement, and one is always found.
- Retiring a link changes nothing else, except that held links may be accepted.

About every mutation (src/rules.stet):
- Papers, quantities, links, retirements and comments are only added by people who have been let in, in their own name.
- Only whoever added a paper or a quantity, or a leader, edits or removes it.
- No link, note, reason or comment is edited or deleted. An accepted link stays accepted until a leader retires it, with a reason, and then it stays retired.
- Every link has a note, and its quantity and two different papers exist.

These take the store's word that changes happen one at a time and are saved whole, which is what keeps out the second of two clashing links that are sent at once.

## What's only tested
`stet test --thorough --scripts` runs all of this.
- Reading a typed factor, printing one, and putting it in lowest terms.
- That a chain has the fewest links, and that held links are let in oldest first.
- All that lies between the proved core and the screen: which links a query loads, the order of an equation's sides, the "Disputed" flag, what the leader is told that a retirement would do, the maps and the LaTeX.
- That outsiders see nothing. The tables are private to one module, whose reads take a value that only a member gets, and tests try each route as each role.
- Races, stale screens, lost replies, crashes and restarts, in simulation. test/large.py also checks the built server against Python's fractions, with 240 papers and over 500 links.

The sample's physics isn't checked by anything, so look in the books before you rely on it.

## Finding your way
- share/factor.stet has the fractions. In src/core/, chains.stet finds chains, network.stet accepts and holds links, and guarantees.stet and scales.stet have the proofs.
- src/state.stet has the saved data, with who may read it in access.stet, the ways to change it in changes.stet, and rules.stet. The other files in src/ export what the screens in site/src/ call.
- Of Stet's parts, the page uses the look, data_table, zoomable, combobox, dialog, toasts, relative_time, avatar and icons. There's none for a graph or for TeX, so site/src/link_map.stet and tex.stet are our own. A loop's small map isn't zoomable, since its links are listed beside it. Papers are picked with a plain `Combobox` and not a `SearchableSelect`, since the choice lives in the address and not in a form.
- After changing a saved type, run `stet accept`.

## Putting it online
Stet's pages are experimental, and `stet doc KNOWN.pages` lists their known bugs.

For a hosting service, run `stet release --verify --target x86_64-linux-gnu` and then `stet deploy docker`, which adds a Dockerfile and out/backup. Ship everything in out/, and give it these settings. `stet doc DEPLOY BACKUPS` has the rest.
- HOST=0.0.0.0 serves other machines, and PORT is 8080 by default. HOSTS lists the names that people call it by, separated by commas, such as notes.example.com or a router's nas.lan or nas.fritz.box. The server refuses any other, apart from an address or a local name such as localhost.
- STET_BEHIND_PROXY=https says that a proxy in front of it handles TLS. With no proxy, as on a local network, set it to `none`. Passwords and cookies then travel unencrypted.
- DATA is the folder that it saves in, which has to be on a disk that lasts. After the first start, set DATA_THERE=1, so that it won't start empty if that disk is missing. Back it up with `out/backup --from FOLDER --to NEW_FOLDER`, and never with cp.
- ADMIN_EMAIL and ADMIN_PASSWORD add a leader. Use an address that's yours, since its mail can reset the password. If no leader can sign in, a new address adds another.
- SMTP is the mail relay's HOST:PORT, and SMTP_LOGIN is user:password@HOST if it needs a login. MAIL_FROM is the sender's address, and SITE_URL is where a mail's links lead.
