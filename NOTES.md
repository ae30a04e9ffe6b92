# Notes

## Open questions
None.

## Rules that must always hold
1. A box is never approved or destroyed, alone or in a batch, while any file inside is held, too young or awaiting its starting event.
2. A new hold stops even a fully approved box, and only counsel can free a file from it. No change to how holds are matched takes a file out of one, nor does a correction to a file or to its matter's title.
3. Nothing is destroyed, alone or in a batch, unless counsel and each department with a file inside approved exactly those files, and two different witnesses signed.
4. Once a hold in force has covered a file that's still kept, no earlier signature for that file, in a box or batch, ever counts or shows again, whatever is corrected, moved or undone. So nothing is destroyed on one.
5. A certificate lists exactly the files inside at destruction, and is permanent. Nobody changes it, its box or its files, and no file ever drops off the register.
6. A batch is destroyed whole or not at all, even in a crash, and its certificate lists exactly the boxes that both witnesses signed for. A box is never in two open batches.
7. A file never escapes a hold because one of them has punctuation in a name where the other has none. The one accepted exception is a name whose symbols would have to be read in different ways: "Acme™ Pro℠" misses "AcmeTM Pro", since one sign would be spelled out, joined to its word, and the other left out. The same goes for two numerals, or a sign that's spelled out beside a numeral that isn't.
8. Approvers and witnesses see that a file is held, and the hold's id, but never what the hold is about.
9. The files that we suggest moving are just those that keep their box from going.
10. Only the officer corrects a matter's title, and that never changes the matter's code, kind or end, or how long its files are kept under their schedules.
11. Someone who has been replaced as administrator never gives or takes a role again.
12. No start, even one that's killed part-way, leaves the service without an administrator if it had one.
13. Whoever can join can be given a role, and have it taken away.

## Other rules

### People
- A start whose `ADMIN_NAME` is an administrator's, in capitals or not, makes them the only one, whatever `ADMIN_PASSWORD` is. If that can't be saved, as on a full disk, the service doesn't start. A replaced administrator's tokens still work, as an ordinary account's.
- Each person has one role, so a witness is never also an approver or the officer.
- Nobody can reset a password, since whoever could might sign as someone else. Someone who forgets theirs has to join under a new name.

### Files and boxes
- A file is kept through the last day of its period, and may go the day after. Days are in UTC. A period that would end on a day that its month lacks ends on that month's last day.
- A period that waits for an event runs from the later of that event and the file's last paper. A matter's end can't be recorded before its day.
- A changed period, or a reopened matter, applies at once to every file that's still kept.
- A file can't be deleted. Move one that's lost, or was entered by mistake, to a box that's kept for those.
- A destroyed box leaves its storeroom. Asking for it, reusing its code or changing its files gets 410.
- Storerooms aren't registered, so an unknown one is just empty.
- A code is up to 64 of a-z, 0-9, - and _. A title has up to 400 bytes, a subject 120, and a period 1,000 years. A box has up to 1,000 files, a file 1 to 20 subjects, and a hold up to 100 subjects and 100 departments.

### Holds
- A hold has to match by subject, department and dates together. A part that's left out matches everything, so an empty scope stops every box.
- Every hold, even a released one, is matched against the files and titles as they now read. So it covers files that are registered later, and it follows a file that's moved out, and stops the box that the file is put in.
- Each word of a subject is looked for by itself, in the file's title, its subjects, and its matter's code and title. So one mark in a file may be read both ways: "Walmart Mart" finds "Wal-Mart".
- Every decimal digit, such as ٣ or ૩, matches its 0 to 9, and æ matches ae. Every Latin letter that Unicode names as one of A to Z "with" a hook, a stroke or the like, such as ø, ƙ or ɽ, matches that letter. That takes in small capitals such as ʛ, but not a letter with another name, such as the turned ɻ.
- Punctuation is any character that isn't a letter, a digit or a space, so it includes symbols such as &, + and ™, and invisible ones such as a zero-width space or a soft hyphen. Numerals such as Ⅷ and ② are symbols too, so a hold on "Henry Ⅷ" stops every file about a Henry, while one on "Henry VIII" finds "Henry Ⅷ" without the others. Letters and digits never share a word, so "C1234" is "C-1234".
- A symbol that Unicode spells with letters or digits, such as ™, Ⅳ or ², also matches that spelling, joined to its neighbours or apart. So "Acme™" matches "Acme", "AcmeTM" and "Acme TM". A text is read with all such symbols spelled out, with only its numerals, or with none.

### Signatures
- Approvals come in any order, and belong to the box, whether they were given alone or through a batch. A witness's signature for a batch belongs to the batch, and never counts for a box alone.
- A box is destroyed at the second witness's signature. A hold that arrives between the two witnesses still stops it, so both should sign at the shredder, as the box goes in.
- A signature counts only while its signer has the same role, and its box or batch has the same fingerprint. That covers the files, their descriptions, schedules and event dates, and the holds that match them, even a released one that only comes to match through a correction or a new rule of matching. If a change is undone before anyone signs again, the signature counts again, even if a held file passed through the box meanwhile, or the signer was dismissed and given the role back.
- These end a signature for good, even one that doesn't count at the moment:
  - Its signer withdraws it, from the box or from the batch.
  - It's a witness's, and its box, or any box of its batch, gets a later approval. So both witnesses sign after the last one.
  - It's a witness's for a box alone, and the box joins a batch.
  - A hold is released that covers a file which the box was signed for with. That keeps rule 4, and also ends the signature of the batch's witness. Withdrawing one of those afterward gets 404.
- The first start on data from a version without rule 4 ends each signature that's no later than the release of a hold which matches one of its files, as that's described now or was signed for in any box. If that can't be saved, the service doesn't start.

### Batches
- A batch stops at the first box that would take it past 500 boxes or 10,000 files, even if a later one would fit.
- A box in an open batch refuses any move to it, even of a file that's already there, and any relocation, even to where it is.
- A destroyed batch reads as it did on its last day, and keeps its code: making another under it gets 409 `taken`.

### Requests that take too long
- A write that matches files against the holds gets 422 `over_cpu` if it's too slow, and saves nothing. Signing for a box and correcting a file have 10 s. Making or signing a batch, correcting a title and releasing a hold have 30 s. Each keeps other writes, including a new hold, waiting for up to 10 s. If one is waiting by then, it goes first, and the slow write gets that 422 when it ends.
- To reach 10 s takes a full box that's made to nearly match five of the largest holds, or two if both are full of symbols. Split such a box, since releasing those holds doesn't help.
- The slowest batch that we know of has 10,000 of the largest files, full of punctuation, among 100 of the largest holds. Making or reading it takes 7 to 20 s, depending on the machine. Signing it takes twice that, so it may get 422. A signature that would save over 64 MiB gets 413, as when each of 10,000 files is under 200 released holds. Either way, take some boxes out. Making a batch also looks at each blocked box that it passes over, so if there are too many, relocate some first.
- Correcting the title of that batch's contract takes about as long as signing it, so it may get 422 until some of those holds are released. Released holds add next to nothing. For 10,000 ordinary files it takes under a second, even among 500 holds of 100 subjects.
- A release is matched against every file that's been signed for and is still kept. That takes about 0.1 s for 10,000 ordinary files, and 5 s for as many of the largest. If it gets 422, the hold stays in force, so destroy some of the other signed boxes first.
- A read is given up after 30 s. A list of batches may reach that at two of those slowest batches, or some 300 ordinary full ones that are open, or 30 of them among 500 holds of 100 subjects. Among those holds, a storeroom's suggestions would reach it at about 20,000 boxes with nothing to suggest.
