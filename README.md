# Whose Minus Sign

A theory group's reference of how papers' conventions differ. Researchers record that a quantity in one paper equals a signed fraction times its counterpart in another, with a note on how they checked. The app multiplies along those links to convert between any two papers, and copies the result as LaTeX. A link that disagrees with an existing chain is held out of every conversion, and the leader is shown the whole loop, and what retiring each link in it would change. When a link is retired, its author and everyone who had commented on it are told by email.

Whole formulas convert too, term by term. One that's ticked "Holds in every paper", such as a definition, also checks the links. If its terms aren't all multiplied by the same number between some two papers, it's listed on Clashes, and its quantities' conversions between those papers are marked "Disputed".

    ADMIN_EMAIL=you@example.com ADMIN_PASSWORD=a-long-password stet run --watch

Open http://127.0.0.1:8081 and sign in with those, as the group's leader. The first screen offers a sample of textbooks, with one clash to settle. Anyone can make an account, with a code that's mailed to them (`stet run` prints the mail), and then waits until a leader lets them in at People. Leaders can also invite people, and can demote or disable each other. With no settings the server still starts, but has no leader. The tests and `--watch` need Node 22.15 or later, and the tests of layout need Chromium.

A researcher or a leader can't take another's name, but a leader can still let namesakes in, and their links then show the same author. People marks each of them "Shared name", so look there before you let someone in.

A link or a formula can still be misread in three ways:
- Any member may change a paper's notation, and no history is kept. So changing its `g` to `-g` changes the sign that a colleague's link or formula appears to give.
- An edit doesn't refuse a link or a formula whose form was open. So if nobody else has used two papers yet, their names can be swapped while a colleague is writing the note.
- A TeX command that isn't drawn only shows the braces that directly follow it. So `\sqrt[3]{2}G` looks like `\sqrt[3]{2G}`, and `e^{x^2}` like `e^{x2}`. The copied LaTeX tells them apart.

A crowded map has no room for every line's mark. It leaves those marks out, says so underneath, and their lines can still be clicked. The table of links has every factor. That begins at about seven papers that are all linked to each other, or sooner if the factors are long. With 150 papers, a map of 180 links had room for 103 marks, and one of 900 for none.

NOTES.md has the rules and the open questions.

## What's proved
`stet prove --thorough` proves these for every input. They're about what the server saves and sends, so nothing is proved of what the page draws or copies as LaTeX. No proof rules out a panic or a call that takes too long, so those are only tested.

About factors (share/):
- Multiplying, dividing, inverting and raising to a power are exact, at any size, and no factor is zero. That cancelling a common divisor leaves no remainder is checked on every call.
- A factor that's saved or sent as text is read back as the same fraction, however long it is.
- One that's typed plainly, such as `2` or `-6/4`, with up to 12 digits above and below, is read as that fraction.

About any quantity's links (src/core/):
- A conversion's factor is the product along a chain of accepted links, so it uses no held or retired one. No chain has fewer links, and there's a conversion whenever there's a chain.
- Every loop of accepted links multiplies to one, so every chain between two papers gives the same factor.
- Whatever converts one way converts back, and the two factors multiply to one.
- A new link is held if a chain of accepted links contradicts it, and otherwise it's accepted. Every held link has such a chain, also after a retirement, and one is always found.
- Retiring a link changes nothing else, except that held links are tried, oldest first. Each is let in unless the links that are accepted by then contradict it.
- Links that are read back with the same papers, fractions and statuses always pass the check that's made on loading.

About recording and retiring (src/links.stet and retiring.stet):
- A link that has a readable factor and a note is refused only if its sender hasn't been let in, its papers are the same, or one of them or its quantity is missing. Otherwise it's added with the quantity, papers, factor and note that were sent, and no other link changes.
- Only a leader retires a link, with a reason, which is saved. They're refused exactly if the link is missing or already retired, its quantity's links have changed since they looked, or what they were told of the formulas is no longer true. So mail never decides it. No other quantity's links change.
- What the leader is told is what then happens: which links are let in, which stay held, how many pairs of papers change their factor or stop converting, and which formulas begin or stop failing.

About a retirement's mail (src/retirement_mail.stet):
- The people who are picked to be mailed are just the link's author and its commenters, once each, and never the leader who retires it. A refused retirement picks nobody.
- A mail goes only to its recipient's address, and only if they've been let in and aren't disabled when it's tried.
- The mail is written with the quantity's name and the link's number in its subject. Its text begins with the link, the way round that it was recorded, and ends with the whole reason.
- The steps between those are only tested: that each of those people has a mail queued about that link, and that it's sent as it was written and arrives. So are the leader's name and the web address in it.

About what a screen is sent (the queries' claims, in the terms of src/entry_meaning.stet):
- Each conversion has the proved factor and every step of its chain, with the papers the right way round, under their saved names and symbols. Its equation is true whenever the accepted links are.
- Between two papers, every quantity is either converted or listed as unconnected, and it's only unconnected if no chain joins them.
- Every held link is in the list of clashes and has its clash on its own screen. Each clash has a held link, the whole of a chain that contradicts it, and their loop's product, which isn't one.
- The table of conventions has a row for each paper that a link mentions. Its factor follows from the accepted links, and it only has none if the paper isn't connected.
- Wherever a link is sent, its number, equation, status and note are the saved ones, and its author is the present name of the account that recorded it.
- A member is never refused a conversion, the list of clashes, or a quantity or a link that exists.

About formulas (src/formulas.stet, checking.stet and clashes.stet):
- A formula that's added is saved as it was sent. It's removed exactly if its author, while still a member, or a leader asks. Neither changes any link, and a link's status and a quantity's factor depend on the links alone.
- Every formula is listed, and is sent as it was recorded, with its paper's symbols.
- In a converted formula, each coefficient is the recorded one times each quantity's factor to its power, and each factor is the product along a chain of accepted links. The terms keep their sides, order, powers and fixed TeX, and have the chosen paper's symbols.
- Each converted term has the same value as the recorded one, taking its fixed TeX to mean the same in both papers. Converting the result back gives the recorded formula.
- Each of a formula's quantities has its chain or is listed as unconnected, and the converted formula is only missing if one is unconnected.
- A formula fails between two papers if all its quantities convert between them, and its terms aren't all multiplied by the same number. It's on Clashes, and its own screen is told so, exactly when it's ticked "Holds in every paper" and fails between some two.
- A formula on Clashes does fail between the two papers that are named, with the multipliers that are given there. If its chains are sent with it, there's one for each quantity.
- A member is never refused the list of formulas, those that fail, or one that exists.

About every mutation (src/rules.stet), and also checked at each save:
- Papers, quantities, formulas, links, retirements and comments are only added by people who have been let in, under their own account. Only they write down notations, and only a leader sets someone else's name.
- Only whoever added a paper or a quantity, or a leader, edits or removes it. Once someone else's link mentions it, whatever that link's status, or while someone else's formula does, only a leader changes it.
- No link is edited or deleted, and nor is its note, a comment on it or the reason that it was retired. An accepted link stays accepted until a leader retires it, with a reason, and then it stays retired. Only a retired link has a reason saved. A leader can still edit the papers and the quantity that a link mentions, and any member the papers' notations.
- Every link has a note, and its quantity and two different papers exist.
- No formula is edited, and only its author or a leader removes it. It has a quantity, and its paper and quantities exist.

It's also proved that the sample only loads for a leader, and into an empty reference.

**Where the proofs stop.** They begin with an export's arguments, and end with its result and the store's tables. They take the library's word for who the caller is, for the JSON, and for the bytes on disk, and they leave out its limits on size and load. They also take its word that changes happen one at a time and are saved whole, which is what keeps out the second of two clashing links that are sent at once, and what saves a retirement and its mail together or not at all.

## What's only tested
`stet test --thorough --scripts` runs all of this.
- That a factor is in lowest terms, that spaces, a plus sign or a PDF's minus sign are understood, and that anything else is refused.
- The "Disputed" flag, the counts of links, the order of the clashes, which links are the newest, and which loops and retirement an accepted or retired link's screen shows. src/model.tests compares the first three, and the proved answers as they arrive, with a plain model. For the flag, the model tries each way of letting a held link in, and sees which factors change.
- Which formulas a conversion is disputed by, the badge's count, that each failing formula is listed once and in order, and that its pair of papers is the alphabetically first. src/formulas_model.tests compares these with a model that tries every pair. Also that a valid formula is never refused, and the reasons for refusing one.
- All that the page does, such as the side of an equation that each paper is drawn on, which paper a typed name chooses, the form's preview, the wording of a retirement's consequences, a formula's brackets and highlights, the maps and the LaTeX.
- That a map's marks are whole and on their own lines, and that numbers stay on one line. src/maps.tests and numbers.tests measure generated screens in Chromium, with the fonts that the machine has. The room for a name on a map is estimated for a wide font.
- That each accent and font stays on its letters, for generated symbols (site/src/tex.tests), and that text which the server would refuse as a duplicate chooses that paper or quantity (src/picking.tests).
- That no paper, quantity or formula is given another's name, which is also checked at each save, and what editing a paper, a quantity or a notation saves. Also that whoever added one can edit it until others link it or use it in a formula, and what they're told then.
- That no researcher or leader takes another's name, which is also checked at each save, and that any other name is saved. src/names.tests compares both with a model.
- That a comment is saved as it was typed, and shown under its own link with its author's name.
- That outsiders see nothing, and only leaders see addresses or give roles. The tables are private to one module, whose reads take a value that only a member gets. Tests try each route as each role, and check that no reply to an outsider depends on a link, a formula, an address or a member's name.
- Races. src/races.tests runs each of thirteen in 200 simulations or more: two clashing links, three that only clash together, two retirements, two of the same link against a comment, a new link against a retirement, a removal or an edit, a retirement against another quantity's link, a new formula against a removal, an edit or another of the same name, two researchers who choose one name, and two leaders who remove each other. test/large.py races links and retirements 200 times on the built server, and checks it against Python's fractions with 240 papers and over 500 links.
- Formulas at their full size. test/large_formulas.py checks the built server against Python's fractions with 150 papers, 9,000 links and 50 formulas.
- That a retirement's mail arrives, or is printed, also after a crash, wrong settings or four days without a mail server, and that nobody is mailed if the disk didn't save the retirement.
- Stale screens, lost replies, crashes and restarts, in simulation.
- That no request panics or gets a 500, by a search that gets every change to the reference to save. It can't get a password reset or a withdrawn invitation to save, so scenes cover those.

The sample's physics isn't checked by anything, so look in the books before you rely on it.

## How large it can get
These were measured on the built server, for one quantity. Other saves wait while a link is being saved.

| Its links | Saving a link | Working out a retirement | Starting the server |
|-|-|-|-|
| 120 papers in one chain | 0.02 s | 0.1 s | 0.2 s |
| 300 papers, with 930 links at random | 0.1 s | 0.1 s | 3 s |
| 480 papers in one chain | 2 s | 14 s | 3 s |

These are with 150 papers, 9,000 links and 50 ticked formulas of 12 terms. test/large_formulas.py prints the server's times, though it doesn't fail on one.

| The links | Clashes | Convert, or a formula | Working out a retirement |
|-|-|-|-|
| 50 quantities at random, with 100 held | 0.1 s | 0.03 s | 0.2 s |
| 10 quantities at random, with 450 held | 0.2 s | 0.1 s | 0.1 s |
| 60 quantities in one chain each, with 60 held | 0.2 s | 0.1 s | 0.4 s |
| 60 chains of 12-digit factors, with formulas of three terms | 1 s | 0.2 s | 0.8 s |

For the first and third rows, Chromium drew each of those screens in about a second or less, except that Clashes took 2 to 3 s to draw the third row's 60 long loops and their maps.

With 900 links in a quantity, retiring one with 1,000 comments by 50 people took 0.07 s, and a relay on the same machine had their mails 0.1 s later.

## Finding your way
- share/factor.stet has the fractions, and factor_text.stet the proof that they're read back. In src/core/, chains.stet finds chains, network.stet accepts and holds links, disputes.stet finds what a held link puts in doubt, and guarantees.stet and scales.stet have the proofs.
- share/formula.stet converts a formula. In src/core/, charts.stet and failures.stet find two papers between which one fails, and converting.stet proves that it converts back. src/checking.stet applies those to the saved formulas.
- share/naming.stet says when two names are the same, for the server and for the pickers.
- src/state.stet has the saved data, with who may read it in access.stet, the ways to change it in changes.stet, and rules.stet. retirement_mail.stet and account_mail.stet send the mail. Most other files in src/ export what the screens in site/src/ call.
- The exports' claims read the private tables through src/saved_rows.stet. The files that end in _meaning.stet define what they claim.
- Of Stet's parts, the page uses the look, data_table, zoomable, combobox, dialog, toasts, relative_time, avatar and icons. There's none for a graph or for TeX, so site/src/link_map.stet and tex.stet are our own, and map_labels.stet finds room for a map's marks and names. A loop's small map isn't zoomable, since its links are listed beside it. Papers are picked with a plain `Combobox` and not a `SearchableSelect`, since the choice lives in the address and not in a form. A formula's form uses the same picker, whose choices its preview reads.
- After changing a saved type, run `stet accept`. A release from before formulas may refuse the data that this one has saved.

## Putting it online
Stet's pages are experimental, and `stet doc KNOWN.pages` lists their known bugs.

For a hosting service, run `stet release --verify --target x86_64-linux-gnu` and then `stet deploy docker`, which adds a Dockerfile and out/backup. Ship everything in out/, and give it these settings. `stet doc DEPLOY BACKUPS` has the rest.
- HOST=0.0.0.0 serves other machines, and PORT is 8080 by default. HOSTS lists the names that people call it by, separated by commas, such as notes.example.com or a router's nas.lan or nas.fritz.box. The server refuses any other, apart from an address or a local name such as localhost.
- STET_BEHIND_PROXY=https says that a proxy in front of it handles TLS. With no proxy, as on a local network, set it to `none`. Passwords and cookies then travel unencrypted.
- DATA is the folder that it saves in, which has to be on a disk that lasts. After the first start, set DATA_THERE=1, so that it won't start empty if that disk is missing. Back it up with `out/backup --from FOLDER --to NEW_FOLDER`, and never with cp.
- ADMIN_EMAIL and ADMIN_PASSWORD add a leader. Use an address that's yours, since its mail can reset the password. If no leader can sign in, a new address adds another.
- SMTP is the mail relay's HOST:PORT, and SMTP_LOGIN is user:password@HOST if it needs a login. MAIL_FROM is the sender's address, and SITE_URL is where a mail's links lead.
- A retirement's mail is kept until the relay takes it, so it goes out late if the relay was down or these settings were wrong. One that the relay refuses is tried again every few minutes, until its recipient is disabled. If the server is killed just as the relay takes a mail, that's sent again with the same Message-ID, by which many mailboxes hide the second copy.
