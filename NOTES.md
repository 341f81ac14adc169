# Notes

## Open questions
There are none.

## Rules that must always hold
Who may see and do what:
- Anyone may join and start a company, and is then its founder for good. Nobody is in charge of the whole site.
- A founder writes the company's draft, publishes it, renames the company, and invites and removes advisers.
- An adviser reads all that the company has published, sees its other advisers and their pins, pins one prospect, and may leave.
- Nobody becomes an adviser without an invitation to their address, which they accept themselves. A founder can't advise their own company.
- An invitation is seen and accepted only by someone who has confirmed the address that it was sent to.
- Inviting a stranger never tells a founder whether they have an account.
- No founder invites one address more than three times in 30 days, whatever they do in between. Sending an invitation again is one of those times.
- Sending an invitation again counts toward both limits on invitations, as a new one does.
- Sending again never makes an invitation, or brings back one that was answered or withdrawn.
- Nobody can make a second account for one address, however it's spelled.
- A person keeps the address that they confirmed when they joined.
- Everyone else sees nothing of a company, not even that it exists. Someone who is invited sees its name and its founder's.
- Only the founder sees the advisers' addresses, who has been invited and when, and only they can send an invitation again.

The story:
- A draft is its founder's alone. Nobody else can read it, change it, or tell that there is one.
- No correction to a line is dropped unless the founder cancels it or the page tells them.
- A published update is never edited or removed. Only the founder publishes, and updates are numbered from 1 with no gaps.
- An update has just the draft's lines. Publishing empties the draft and frees every pin.
- A prospect has vanished when two published updates have followed its last mention, unless that marked it won or lost.
- An adviser has at most one pin in a company, and can only put it on a prospect that has vanished.
- No update is published that leaves out a pinned prospect. Only a line that has one of that prospect's names, as its own or as its "formerly", counts.
- A founder can always answer every pin, since a company never has more pins than an update has lines.
- A pin stays until its adviser moves it or takes it back, or an update answers it, even if they leave or are removed.
- Prospects are joined or renamed only by a published line that says so, and every published line stays in exactly one prospect's history, as it was written.
- A line that joins two prospects shows advisers the name that each had just before.
- No update, old or new, has two lines about one prospect.
- Until it's published, a "formerly" makes no difference to anyone but the founder.

## Other rules that a user would notice
- A prospect is known by its name, whatever the capitals, spacing or invisible characters, and keeps the spelling that was first published until a line with a "formerly" gives it another.
- Accents count, and the capital of i is I, so Nestle isn't Nestlé and YILDIZ isn't Yıldız. Those, and names that only look alike, such as McDonald's with a straight and a curly apostrophe, are separate prospects until a line joins them.
- A line may have one "formerly", which is any name of a published prospect. The line's own name is then kept as typed, and checked as a new name is. If that's new, the prospect is renamed. If it's another prospect's, the two are joined. If it's already this prospect's, the prospect takes that spelling.
- A "formerly" is refused beside its field if no published prospect has that name, if the prospect is already spelled exactly as the line is, or if a published update has a line about each of the two prospects. The refusal names the earliest such update.
- A line with a "formerly" is about both prospects. It answers the pins on both, neither is left out, and no other line of the draft may be about either. The draft's good news is counted as it will be once published. The review spells out each "formerly", and warns that it's for good.
- A line's former name is the one that the prospect had just before that line, whichever of its names was typed, so that a forgotten name can't hide who is meant.
- Once it's published, the line shows its former name for good, and a join quotes the former prospect's last mention. If a join's own name is an earlier name of its prospect, it also gives the name that this one had just before, and quotes its last mention, in the draft and the review too. There's then one prospect, called by the line's name, and all that's worked out about it, in old updates too, is as if it had always had one name.
- Old updates keep each line's name as published, and add today's where that differs. A prospect's row and its history show its other names, each in its latest spelling, and the list's search finds it by them. The history shows where the name changed.
- Every name that a prospect has had still means it, and every old link still leads to it. A later line with no "formerly" gets today's name.
- A draft line with a brand-new name offers up to three published prospects that it resembles, latest mentioned first, then earliest to come up. Two names resemble each other if one begins with the other, ignoring capitals, accents and all but letters and digits, and neither is then empty. Here I, İ, ı and i are one letter. Any of a prospect's names counts. Choosing one gives the line that prospect's name, which is refused if another line is about it. The offer never blocks anything.
- A name or a line's news has to have something that can be seen. A new prospect's name is refused if it has a hidden character that could make it pass for another, or one that Unicode hasn't assigned.
- An update has from 1 to 200 lines, and at most one for each prospect. A line or a question has up to 240 characters.
- A founder publishes when they like. Silence is counted in updates, never in days.
- Good news is the lines marked warmer or won. A prospect is brand-new in the first update that mentions it, under any of its names.
- Only the latest mark counts. A prospect that was won or lost and is later marked warmer is open again, and can vanish.
- Several advisers may pin the same prospect. A pin may carry a question, which is published for good beside the line that answers it.
- If the draft or the pins change while the founder is reviewing, publishing is refused, and they review again.
- While a founder is editing a line, they can't edit another or publish from that screen. The review warns of a new line that they've typed but not added.
- A correction that hasn't been saved is kept in that browser, and its editor opens again when the founder comes back to the draft. If its line has gone, the draft's screen lists it as unsaved. Signing out erases it, with a notice. A mark that's pressed while the line is being saved isn't taken, and a notice says so.
- Adding a line moves the cursor to Prospect at once. "Write" that's pressed during the save takes effect once the line is added. What's typed meanwhile goes in the last field that was chosen, and anything for another field is quoted in a notice. A refused line stays as it was written, and notices then quote what was typed after it and name the prospect of any "Write". If the founder has gone on typing or pressing, the refusal waits until they pause for a second and a half.
- Undo puts a removed line back at the end of the draft.
- The chart draws every prospect, has twelve updates at a time, and always groups prospects by where they stand today, even beside an older update.
- Every address that can join can be invited, before or after it joins, and nothing else can.
- Spellings are one address if they differ only in capitals, in how an accent is encoded, in σ or ς before the @, or in a domain's accented, wide or xn-- form. josé@ isn't jose@. A founder is shown the address in lower case, with ς at the end of a word and the xn-- form. A half of an address that this would make too long or invalid is respelled less.
- Any spelling of an address will do for joining, signing in, a password link or an invitation, and they share the limits on each. A new account's code and links are mailed to the spelling that a founder would be shown. An account from an earlier release gets them at the spelling that it joined with.
- If an earlier release let an address join twice, each account signs in with the spelling that it joined with, and any other spelling means the older one. Both see the address's invitations.
- When an upgrade makes two spellings one address, a company's invitations to them become the one that was sent last, or none if that person is already in the company. All of them count toward the three in 30 days.
- Chromium respells a domain when someone joins, turning ß into ss, ς into σ and an emoji domain into its xn-- form, and the account has that spelling. An invitation goes to the domain as it's typed, so they have to be invited at the address that their code was mailed to.
- A company has room for 50 advisers, counting invitations, and a founder can send 50 invitations in 24 hours, counting those sent again. An invitation lasts until it's answered or withdrawn.
- A founder can't invite anyone new while the advisers, the invitations and the pins of former advisers come to 200. Publishing makes room again.
- Each time that a founder sends an invitation to an address, new or again, counts toward their three until it's 30 days old, whichever company it's from and whatever became of it. A fourth is refused with the days left to wait, rounded up, and beside the address if that was typed.
- A waiting invitation shows the founder the date that it was last sent, written as an adviser's "Since" date is.
- "Send again" asks for no confirmation, mails the invitation with the company's name as it is today, and says "Sent again to" and the address. A double click sends one mail. It's still one invitation, in the same row, and takes no more room, so it can be sent again when the company is full.
- Nothing is sent again if the invitation has been answered or withdrawn since the screen was drawn, even if the address has since been invited afresh, or if another screen has sent it again meanwhile. Whenever nothing is sent, the founder is told why, and the date stays.
- A refused invitation sends no mail and counts toward no limit.
- Nothing but invitations has a quota. One account can start any number of companies, and publish any number of updates.
- Advisers are mailed a link to every update, until they leave. The mail names no prospect.
