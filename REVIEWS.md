# Reviews

## 2027-01-08, at 79e1872
I ran the built server with a stand-in mail relay, by direct calls and in Chromium. There are three bugs, all in text that isn't ASCII. I saw no leak, no panic and no loss of saved data.

### Bugs, worst first
**1. One address in two spellings gets two accounts, and the spelling that's mailed can't sign in.**
- Input: on the page, Zoë joins as zoë@bücher.example. Fay invites that address, and Zoë accepts. The invitation is mailed to zoë@xn--bcher-kva.example, and says to "sign in or create an account with this address". In another browser, Zoë uses that spelling to sign in, then to ask for a new password, and then to join.
- Right answer: she's signed in, she's mailed a link, and she's told that she already has an account. NOTES.md says that a domain's accented and xn-- forms are one address.
- What it did: her password got "Those details don't match an account", and no link was mailed. Joining made a second account, with no companies. Fay can't invite that one ("They already advise you"). The first spelling still signs in.
- By direct calls, di@bücher.example and di@xn--bcher-kva.example do the same, and both accounts are shown one invitation. A wide letter in the domain makes a second account too.

**2. A Turkish name in capitals is a new prospect, so the real one is said to have vanished.**
- Input: update 1 marks "Yıldız Holding" warmer. Updates 2 and 3 mark "YILDIZ HOLDING" warmer. "İş Bankası" and "İŞ BANKASI" do the same.
- Right answer: one prospect that's still in the story, with none of update 2's good news from a new name. NOTES.md says that a prospect is known by its name "whatever the capitals".
- What it did: there were two prospects, and the first had vanished while warming. The draft of update 2 counted all of its good news as from a new name, and offered no "Did you mean".

**3. A Greek address in capitals never sees the invitation that's mailed to it.**
- Input: Nikos joins as ΝΊΚΟΣ.ΠΑΠΆΣ@example.com, and the founder invites νίκος.παπάς@example.com.
- Right answer: he sees the invitation. NOTES.md says that spellings which differ only in capitals are one address. Its exception for Chromium is about the domain.
- What it did: the invitation was mailed, but he had none, even after signing in with the small letters. Joining with those was refused, since "That email address already has an account". With no dot after the first Σ, as in ΝΊΚΟΣ@, it works.

### For the owner to decide
I saw each of these. They may be deliberate, but could hurt someone.
- **Mail that never arrives uses up the three invitations.** When the relay refused an address outright, "Send again" still succeeded twice, and the founder then had to wait 30 days. Only the server's log said that mail had failed. This bears on the open question in NOTES.md.
- **A look-alike in the same update stays a second prospect for good.** One draft took McDonald's with both a straight and a curly apostrophe, and offered nothing. The curly one later vanished while warming, and the join was refused.
- **Some look-alikes of a published name get no offer.** After "Acme", both "Ａｃｍｅ" and "Аcme" with a Cyrillic А were brand-new. "AcmeCorp" after "Acme Corp" was offered, but is also a new prospect, though NOTES.md says "whatever the spacing".
- **A join can bury a pinned prospect.** "Cole, formerly Acme" answered the pin on Acme, which had vanished while warming, and left one prospect that was won. The line does quote Acme's last mention, but nobody can undo it or pin Acme again.
- **A link drops a correction that hasn't been saved.** Edit a line, choose Lost, follow another prospect's link and go back. The line is Warmer again and can be published, with no warning. If news was typed, the page does quote that.
- **A founder can still flood a mailbox.** An adviser got 200 update mails in under six seconds, and bo+0@, bo+1@ and so on can be invited up to the day's limit.
- **Joining as di@faß.example in Chromium mails the code to di@fass.example,** which may be a stranger's. That account doesn't see an invitation to the address that was typed. NOTES.md has this as a rule.
- **An adviser's "Since" date is cut off** on a phone that's 390 pixels wide, even beside bo@example.com.

### Tried, with no bug found
- "Send again": double clicks up to 650 ms apart, double taps, Enter twice, 20 calls at once, and calls by an adviser, a stranger and a visitor.
- Mail: a restart while the relay is down, a withdrawal while mail waits, refused and deferred addresses among good ones, and control characters in a company's name.
- Privacy: a stranger's queries, and an adviser's live connection and reply headers while the draft changes.
- The page: a reload in mid-line, another screen publishing during an edit or a pin, a pin answered by a join, and the longest name and news on a phone.
- Size: 260 updates of 30 lines, with 1,325 prospects, and then a kill and a restart. The chart, the table and the draft were each sent in under 30 ms, and the chart took 3 s to draw.

## 2027-01-08, at 7db705d
I looked where the review above didn't: passwords and sessions, the table of prospects, a slow connection, upgrades, damaged data and a full company. I ran the built server with a stand-in mail relay, by direct calls and in Chromium. There's one more bug, a small one. I saw no leak, no panic and no loss of saved data, apart from cutting the file myself. The code hasn't changed, so I didn't try the three bugs above again.

### Bugs
**4. "Write" is forgotten if the last line is still being saved, and the news goes into the Prospect field.**
- Input: Birch is in update 1, and a round trip to the server takes 0.8 s. Fay fills in a line about Ivy and presses Enter. Before the answer comes, she presses "Write" beside Birch, and types "They have gone quiet".
- Right answer: once Ivy's line is added, the form has Birch as its prospect and those words as what happened. That's what it does if she waits a second before pressing.
- What it did: the form showed Birch, and then dropped the name with no notice. It was left with "They have gone quiet" as the prospect, and nothing under "What happened". Ivy's line was saved correctly.
- Starting the next line by hand during a save goes the same way. With a round trip of 1.5 s, she typed "Moss", clicked "What happened" and typed the news. A notice quoted "Moss", and the news became the prospect's name.

### For the owner to decide
I saw each of these. They may be deliberate, but could hurt someone.
- **Weiß GmbH and Weiss GmbH can't be two customers.** After the first was published, a line that marked "Weiss GmbH" lost was saved and published as "Weiß GmbH", lost. One draft can't have a line about each. Both are WEISS in capitals, but NOTES.md also says that names which only look alike are separate.
- **Leaving off an accent makes a new prospect, with no "Did you mean".** That's so for "Nestle" after "Nestlé", and "SOCIETE GENERALE" after "Société Générale". It's also so for "ΠΑΠΑΣ" after "Παπάς", though Greek drops its accents in capitals, so try that when bug 2 is fixed.
- **"Sent again" is shown when the server knows that it can't send mail.** After a restart with a MAIL_FROM that it doesn't accept, asking for a password link got "This site can't send email yet". "Send again" said "Sent again to bo@example.com", and the mail only went once the setting was mended. The ticket says that the founder is told whenever nothing is sent.
- **"Write" keeps the rest of a line that was begun about someone else.** With "Zed, formerly Cole, won, Signed" in the form, "Write" beside Birch left "Birch, formerly Cole, won, Signed", which asks for a join.
- **A space at the end passes for a new spelling.** "Cole ", formerly "Cole", is taken, and the review says "Cole will be renamed Cole ." The line would say "Cole formerly Cole" for good.
- **Some accounts from before dac5930 can never be invited.** After an upgrade, Émile@example.com and josé@bücher.example, who had joined by direct calls, were mailed an invitation but couldn't see or accept it. The ticket of that time said that nothing had been released, so this matters only if such data was kept.

### Tried, with no bug found
- Accounts: joining with a taken address or another's code, a reset link after the password has changed, a reset for a look-alike address, and other sessions after a change or a reset.
- A session that ends over an open draft or review, followed by the same person or an adviser signing in. Back after signing out, and after leaving a company.
- The draft: two tabs editing one line, one name in two companies' drafts, a double click on Remove, and Undo after publishing.
- Reading: searching and sorting the table, the chart of 29 updates on a desktop and a phone, numbers out of range in an address, and HTML or mail syntax in names and news.
- Data: upgrades from 01363d2 and 0d52eda with a draft, a pin and an invitation waiting. Going back, a second server on the same folder, a changed or emptied file, and a missing folder with DATA_THERE were each refused. A file that was cut short lost its last update, and the log said that it was cut. A linked folder works.
- Size: 156 updates of 30 lines, with 50 advisers who all pinned at once and each got one mail. With all 50 polling for changes, another company's saves still took about 5 ms. A draft of 200 lines was finished and published on the page.

I didn't try the Docker image, out/backup, or a relay that needs TLS or a login.
