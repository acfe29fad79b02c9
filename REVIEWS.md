# Reviews

## 2027-01-09, of c6b0a60
I found four bugs, all in the page. I found no wrong factor, wrongly accepted link, leak or lost data, and no bug in the mail.

### What I tried
All of it was on the built server, with Chromium and a mail relay on the same machine.
- **Links and formulas:** 600 random links and retirements against Python's fractions, 100 races of three links that only clash together, oddly typed factors and powers, and the forms after a reload, Back or a colleague's change.
- **Mail:** control characters, emoji and 4,000-character reasons, addresses that aren't ASCII, 60 mails that the relay refuses among good ones, a kill during an outage, and two leaders who each send one retirement twice at once.
- **Accounts:** calls by a visitor and a waiting person, joining with an invited or a taken address, and restarts with a disabled leader's or a researcher's address as ADMIN_EMAIL.
- **Size:** 150 papers and 9,000 links, with 50 held and with 2,258, and a restart.

### Bugs, worst first
1. **An accent is dropped or misplaced, so the screen shows another formula.**
   - Input: quantities with the symbols `H`, `\bar\phi` and `\dot{\bar\phi}`, and the slow-roll formula `3 H \dot{\bar\phi} = -m^2 \bar\phi`.
   - Right: a dot over the barred φ on the left, or else the command as typed. It's a time derivative, and NOTES.md lets no command vanish.
   - Seen: `3 H ϕ̄ = −m² ϕ̄`, both as recorded and as converted, with no warning. The legend gives the field and its rate the same symbol. Likewise `\dot{\vec{x}}` is drawn just as `\vec{x}` is, and `\overline{\psi\chi}` just as `\bar\psi\chi` is. Convert's copied LaTeX keeps the accents.
2. **Typing a paper's whole name, as it's shown, chooses another paper.**
   - Input: add "Gibbons & Hawking 1975", and "Hawking  1975" with two spaces, which Papers shows with one. In "Record a link", type `Hawking 1975`, press Tab, fill in the rest and record it.
   - Right: Hawking's paper. NOTES.md says that a whole name chooses its paper even if another contains it, and that spacing doesn't make a name different. Adding "Hawking 1975" is refused as that same name.
   - Seen: Hawking's paper isn't offered, and Tab or Enter fills in "Gibbons & Hawking 1975". The link was accepted for that paper, and only a leader can take it out. Case can do it too: with the papers "Ost" and "Öst", `öst` and Enter chooses "Ost".
3. **"Copy as LaTeX" joins a command to the letter after it.**
   - Input: a term with the coefficient 8 and the fixed TeX `$\pi$G`, or a quantity with the symbol `$\Lambda$CDM`. The screen accepts these, and shows 8 πG and ΛCDM.
   - Right: LaTeX that says what the screen does, such as `8 \pi G` and `\Lambda CDM`.
   - Seen: `8 \piG` from the formula, and `\left.\LambdaCDM\right|` from Convert. LaTeX has no such commands.
4. **Clashes takes 17 s to open when many links are held.**
   - Input: 150 papers, and 20 quantities of 450 links each. In each quantity, 149 links join the papers in a random tree, the third of them with the wrong sign, and 301 true links between random pairs follow. Those 20 slips leave 2,258 links held.
   - Right: NOTES.md says that with 150 papers and 9,000 links each screen answers within a second, and sets no limit on held links.
   - Seen: the server answered in 0.7 s, but Chromium took 17 s and 19 s in two tries. The other screens took a second or less. A group would have to leave its clashes unsettled for a long time to get here.

### For the owner to decide
I saw each of these happen. They look deliberate, but could hurt someone.

Not in README.md or NOTES.md:
- **Fonts aren't drawn.** `\mathcal{H} = a H` is shown as `H = a H`.
- **A quantity's own screen doesn't warn of a failing formula.** Its table gives, with no mark, the factor that Convert calls "Disputed". The form for a link says that the same factor "will confirm it".
- **The formula form is emptied** by a reload, or by a visit to Quantities to add one that's missing. A notice quotes some of what was typed, run together.
- **An open "Retire link" dialog on Clashes disappears** if a colleague's new link shortens that loop. A notice quotes the reason that was being typed.

Named there already:
- **Someone who is shut out loses their mail for good.** Bo was disabled for ten seconds while the relay was down, and never heard that his link was retired. This is the open question in NOTES.md.
- **A mail has the names at the time of sending.** Two papers' names were swapped while the relay was down, and a link that was retired as `E = 2 × F` was mailed as `F = 2 × E`.
- **Any member can change how a colleague's link reads.** Ann set a paper's notation to `-g`, and Bo's link then showed `(-g) = 2 × g` under his name.
- **Papers' names can be swapped under an open form.** Bo entered C = 2 D, and it was saved as D = 2 C. His preview did change.
- **Some symbols look alike.** `\sqrt[3]{2}G` and `\sqrt[3]{2G}` are drawn the same, and so are `e^{-\phi^2}` and `e^{-\phi 2}`.
- **A name can be imitated.** Ann became "Bо", with a Cyrillic о, and People marked neither her nor Bo.
- **A link that's in doubt may show no clash.** With A–B–C and A–D–C both against a held link, the screens of the two links through D showed none.
- **A quantity has no size limit.** With 480 papers in one chain, a retirement took 14 s. With ten quantities of 900 links, a restart took 7 s.

## 2027-01-09, of b4ee1b5
The code is the same as above, so those four bugs stand. I found four more, all in the page. The server gave no wrong answer, and I found no leak and no bug in the mail.

### What I tried
I looked where the review above didn't, on the built server with Chromium and a local mail relay.
- **How it looks:** pictures of maps, tables and a phone's screen with long names and factors, and 38 ways of writing a symbol.
- **The page:** double clicks on People, a slow or lost network, a Retire dialog left open through a restart, unsent text turning up in another link's form, being let in or disabled with a screen open, signing out in a second tab, odd addresses, and six random formulas whose rows were added and removed before saving.
- **Saved data:** upgrades from 7261607 and 754b01f, a link sent again after a kill, a second server on the same folder, and a folder behind a symbolic link. A journal that's cut short, emptied or has a bit flipped is refused at the start.
- **Mail and accounts:** missing settings that are then mended, five forms of SITE_URL, a relay that hangs on one recipient, a reason that looks like SMTP, the mail's address opened while signed out, and a reset link used twice.
- **Size:** 150 papers, with 9,000 notes of 4,000 characters, with 20 long chains, and with up to 2,500 links in a quantity.

### Bugs, worst first
1. **A quantity's map hides a minus sign, and so shows the wrong factor.**
   - Input: load the sample, add a quantity, and record in this order MTW = -1 Wald, MTW = -1 Weinberg, MTW = -1 Carroll, Wald = 1 Weinberg, Wald = 1 Carroll and Weinberg = 1 Carroll. All six are accepted. Open the quantity.
   - Right: the line from MTW to Weinberg is marked −1. The map's caption says that a line's mark is its factor.
   - Seen: the only mark on that line is `1`. It's link 5's, which lies on top of link 2's where the lines cross, and clicking there opens link 5. A held link's −1 was hidden in the same way. The tables are right.
   - A name can do it too. With A = 1 B, B = 1 C, C = 1 D, A = -1/2 D and D = 2 A, where D is "Mukhanov, Feldman & Brandenberger", that name covers the sign, and the mark reads `1/2`.
2. **The table of links breaks a factor over several lines, so that it reads as another number.**
   - Input: links between "Mukhanov, Feldman & Brandenberger" and "Bardeen, Steinhardt & Turner", with the factors -120, 1000 and -1/100000000000. The last had "Kodama & Sasaki" as its other paper. Open their quantity in a window 1,280 pixels wide.
   - Right: each number on one line, as it is with shorter names. The column has room to spare.
   - Seen: −120 is `−12` with a `0` under it, stacked like the fractions in the next rows, and 1000 is `100` over `0`. The fraction is `1` over `10`, followed by five lines of `00`.
3. **A TeX command that the page doesn't know is joined to the letter after it, and can become another command.**
   - Input: the symbols `\sin h`, `\ln a` and `\det g`, or a term whose fixed TeX is `\cos h`.
   - Right: `\sin h` and `\cos h`. NOTES.md says that such a command is shown as typed.
   - Seen: `\sinh`, `\lna`, `\detg` and `\cosh`. The formulas with `\cos h` and with `\cosh` have the same right side on the screen. This is the drawing, where bug 3 above is the copied LaTeX. A line in tex.tests expects it, for `\unknown x`.
4. **A wrong link's own screen is slow too when it keeps many others held,** and not just Clashes, as in bug 4 above.
   - Input: one quantity built as in that bug, but with 1,800 links, which left 662 held. There were 150 papers and 6,752 links in all. Open link 3, which has the wrong sign.
   - Right: within a second, as NOTES.md says.
   - Seen: Chromium took 6 s, in one try. The quantity's screen and Convert took a second or less. Few groups would get here.

### For the owner to decide
I saw each of these happen, and none is in README.md or NOTES.md.
- **A disabled leader's invitations still work.** Lea invited a spare address as a leader, and was then disabled. The invitation was accepted afterward, and that account signed in as a leader. So whoever removes a leader has to look for their invitations on People too.
- **Removing a paper deletes colleagues' notations, with no warning.** Bo saved a symbol and where it's defined while Ann's "Remove Draft?" was open. She confirmed, and wasn't told of it.
- **A paper that's missing is taken for one whose name contains it.** With only "Gibbons & Hawking 1977" saved, typing `Hawking 1977` in "Record a link" and pressing Tab fills that in.
- **Clicking a picker that's filled in, and pressing Enter, changes its paper** to the alphabetically first. In "Record a link", Wald became Birrell & Davies.
- **The map cuts names short,** so "Arkani-Hamed, Dimopoulos & Dvali 1998a" and its "1998b" have the same label.
- **A SITE_URL with a query,** such as `https://x.example.com/?a=1`, isn't refused, and a retirement's mail then has `about:invalid` as its address.
