# Notes

## Open questions
There are none.

## Rules that must always hold
Who may see and do what:
- Anyone may join and start a company, and is then its founder for good. Only they publish, rename it, and invite and remove its advisers. Nobody is in charge of the whole site.
- An adviser reads all that the company has published, sees its other advisers and their pins, and may leave. Only the founder sees addresses, and who has been invited and when.
- Everyone else sees nothing of a company, not even that it exists. Someone who is invited sees its name and its founder's.
- A person keeps the address that they confirmed when they joined, and nobody can make a second account for it, however it's spelled.
- An invitation is shown only to someone who has confirmed its address, and nobody becomes an adviser without accepting one themselves. A founder can't advise their own company.
- Inviting a stranger never tells a founder whether they have an account.
- No founder invites one address more than three times in 30 days, whatever they do in between. Sending an invitation again counts toward this limit and the daily one. It never makes an invitation, or brings back one that was answered or withdrawn.

The story:
- A draft is its founder's alone. Nobody else can read it, change it, or tell that there is one, even if it has a "formerly".
- No correction to a line is dropped unless the founder cancels it or the page tells them.
- A published update is never edited or removed, and updates are numbered from 1 with no gaps. Each has just the draft's lines, and publishing empties the draft and frees every pin.
- A prospect has vanished when two published updates have followed its last mention, unless that marked it won or lost.
- An adviser has at most one pin in a company, and can only put it on a prospect that has vanished. It stays until they move it or take it back, or an update answers it, even if they leave or are removed.
- No update is published that leaves out a pinned prospect. Only a line that has one of that prospect's names, as its own or as its "formerly", counts. A founder can always answer every pin, since a company never has more pins than an update has lines.
- Prospects are joined or renamed only by a published line that says so, and a join shows advisers the name that each had just before.
- Every published line stays in exactly one prospect's history, as it was written, and no update, old or new, has two lines about one prospect.

## Other rules that a user would notice
Updates and pins:
- An update has from 1 to 200 lines. A line's news or a pin's question has up to 240 characters. A name or a line's news has to have something that can be seen.
- A founder publishes when they like, since silence is counted in updates and never in days. Only the latest mark counts, so a prospect that was won or lost can be opened again, and can then vanish.
- Good news is the lines marked warmer or won. A prospect is brand-new in the first update that mentions it, under any of its names.
- The chart has twelve updates at a time, and groups prospects by where they stand today, even beside an older update.
- Several advisers may pin the same prospect. A pin's question is published for good beside the line that answers it.
- Advisers are mailed a link to every update, until they leave. The mail names no prospect.

Writing the draft:
- Publishing is refused if the draft or the pins have changed since the review began. The review warns of a new line that has been typed but not added.
- While a line is being edited, no other can be, and that screen can't publish. An unsaved correction is kept in that browser, and its editor opens again when the founder comes back, or it's listed as unsaved if its line has gone. Signing out erases it, with a notice. A mark that's pressed during the save isn't taken, and a notice says so.
- Adding a line moves the cursor to Prospect at once. During the save, "Write" waits until the line is added, typing goes in the last field that was chosen, and anything for another field is quoted in a notice. A refusal waits until the founder has paused for a second and a half. It leaves the line as it was written, and notices quote what was typed after it and name the prospect of any "Write".
- Undo puts a removed line back at the end of the draft.

Names and "formerly":
- A prospect is known by its name, whatever the capitals, spacing or invisible characters. Every name that it has had still means it, and every old link still leads to it. It keeps its first published spelling until a "formerly" gives it another, and any other line gets today's. A new name is refused if it has a hidden character that could make it pass for another, or one that Unicode hasn't assigned.
- A line may have one "formerly", which is any name of a published prospect, and is shown as the name that this had just before. The line's own name is then kept as typed, and checked as a new name is. It renames or respells the prospect, or joins the two if it's another's. The "formerly" is refused beside its field if it's no published name, if it would change nothing, or if the two have shared an update, and then the earliest is named.
- In the draft, a line with a "formerly" is about both prospects. It answers the pins on both, no other line may be about either, and the good news is counted as it will be once published. The review spells it out, and warns that it's for good.
- A join quotes the former prospect's last mention. If the line's own name is an earlier name of the other prospect, it names and quotes that one too, in the draft and the review as well. Once it's published, all that's worked out, in old updates too, is as if the prospect had always had one name, the line's.
- Old updates keep each line's name as published, and add today's where that differs. A prospect's row and its history show its other names, each in its latest spelling, and the list's search finds it by them. The history shows where the name changed.
- "Did you mean" offers up to three prospects, latest mentioned first, then earliest to come up. A name resembles any of a prospect's names if one begins with the other, going by letters and digits alone, and neither is then empty. Choosing one gives the line that prospect's name, which is refused if another line is about it.

Addresses and invitations:
- Spellings are one address if they differ only in capitals, in how an accent is encoded, in σ or ς before the @, or in a domain's accented, wide or xn-- form. josé@ isn't jose@. Any spelling will do for joining, signing in, a password link or an invitation, and they share the limits on each. Just the addresses that can join can be invited, before or after they do.
- An address is shown and mailed in lower case, with ς at the end of a word and the xn-- form. A half of it that this would make too long or invalid is respelled less. Chromium respells a domain when someone joins, turning ß into ss, ς into σ and an emoji into its xn-- form, but not when they're invited, so they have to be invited at the address that their code was mailed to.
- An account from an earlier release is mailed its codes and links at the spelling that it joined with. If its address joined twice, each account signs in with its own spelling, any other means the older one, and both see the invitations. When an upgrade makes two spellings one address, a company's invitations to them become the one that was sent last, or none if that person is already in the company, and all count toward the three in 30 days.
- A company has room for 50 advisers, counting invitations. Nobody new can be invited while those and the pins of former advisers come to 200, until the next update. A founder can send 50 invitations in 24 hours, and their three to an address are counted across all of their companies, whatever became of each. A fourth is refused with the days left to wait, rounded up, beside the address if that was typed. A refusal sends no mail and counts toward no limit.
- An invitation lasts until it's answered or withdrawn, and shows the founder the date that it was last sent, written as an adviser's "Since" date is.
- "Send again" asks for no confirmation, mails the company's name as it is today, and says "Sent again to" and the address. It's still one invitation in the same row, so it works when the company is full, and a double click sends one mail. If the invitation has been answered, withdrawn or sent again since the screen was drawn, nothing is sent, even if the address has been invited afresh. A founder who is refused is told why, and the date stays.
