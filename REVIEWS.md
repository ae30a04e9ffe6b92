# Reviews

Bugs 1 to 5 below have since been fixed, and the owner has settled the questions. NOTES.md has today's rules.

## 2027-01-09, at a4fcc44

All of this was seen in the built server. The people are the ticket's. Unless a case says otherwise, a file is finance's, is from 2010, has the title "Letters" and the subject "Rent", and is old enough to go.

### Bugs, worst first

**1. A hold misses a file that has the same number in some scripts' digits, and the file is destroyed.**
- Input: box b1 has one file, titled "Site ૧૨" (Gujarati for 12). Cora places a hold on "Site 12". Fay and cora approve b1, and walt and wanda witness it.
- Right: the hold lists the file, and b1 is `blocked`. NOTES.md says that "characters such as ø, ƙ, æ and ٣ match o, k, ae and 3", and Arabic, Devanagari, Bengali, Thai and Burmese digits do match.
- Seen: the hold lists nothing, and b1 is `destroyed` with the hold in force. A hold on "Site ૧૩" misses "Site 13" too.
- It's so for 52 sets of digits, including Tamil, Telugu, Kannada, Malayalam, Gurmukhi, Odia, Khmer, Lao and Tibetan. It's also so for 155 rare Latin letters with a hook, a stroke or the like, such as ɽ, ɦ and ɫ: "Gbara" misses "Gbaɽa", though "Kano" finds "Ƙano".

**2. A title that's corrected during a hold can bring back the signatures from before it.**
- Input: box b1 has f1, which names the ended contract c1, "Globex lease".
  1. Fay and cora approve b1, and walt witnesses it.
  2. Cora places a hold on "Globex", which blocks b1.
  3. Olga corrects c1 to "Acme lease", and gets 409 `held`. So she gives f1 the subjects "Rent" and "Globex", which keeps it held, and tries again. She gets 200.
  4. Cora releases the hold, and b1 awaits approval.
  5. Olga puts f1's subjects back to "Rent", and wanda witnesses b1.
- Right: b1 still awaits approval, and wanda gets 409 `not_cleared`. The hold covered f1 just as it was signed for. NOTES.md says that such a box needs fresh approvals after the release, and that a title which hides the hold ends the old signatures for good. If Olga corrects the title after step 4, it does.
- Seen: b1 is `cleared` again with all three old signatures, and wanda's destroys it. Every approval on the certificate is from before the hold. The same steps destroy a batch.

**3. Correcting a title is slow among many signed boxes and released holds, and then gets 503.**
- Input: 10,000 boxes each have one ordinary file that names c1, and are approved in 20 batches. Cora then places and releases holds of 100 two-word subjects each, which match no file. Olga corrects c1's title.
- Right: 200. NOTES.md says that 10,000 ordinary files take well under a second, and that a correction which reaches 30 s gets 422.
- Seen: 2 s after 50 such holds, 5 s after 100 and 28 s after 400. After 500, it gets 503 `unavailable` at 30 s on each try, and saves nothing. Few offices would get that far.

**4. A batch's witness from before a release is shown again.**
- Input: a batch has one box, whose file names c1, "Wonka lease". Fay and cora approve it, and walt witnesses it. Cora places a hold on "Wonka". Fay and cora withdraw from the batch. Cora releases the hold, and Olga corrects c1 to "Acme".
- Right: the batch has no witnesses. NOTES.md says that such a title ends the batch's witness for good.
- Seen: `GET /batches/:code` lists walt again. The next approval ends his signature, so nothing is destroyed by it.

### For the owner to decide
- **Should undoing a file's correction bring back signatures from before a hold?** Sign for a box, correct its file's subject to "Umbrella", hold "Umbrella", release that, and put the subject back. The box is `cleared` with its old signatures. NOTES.md says both that an undone change counts again, and that a file which a hold covered needs fresh approvals.
- **Should a released hold keep its list of files?** It goes by today's titles and descriptions. After bug 2's steps, the hold lists no files, so nothing shows that it ever covered the destroyed f1.
- **Should counsel be warned of a hold that finds nothing?** Other spellings aren't tried, as README.md says. A hold on "Aliyev" gets 201 and misses "Əliyev", whose box can then be destroyed.
- **Should counsel be able to let a correction through?** This is NOTES.md's open question. A hold that quotes a typo, "Wayne leese", makes the correction to "Wayne lease" get 409 `held`, where the ticket says 200.

### Tried, with no bug found
- Bad, odd and longest titles, each role and strangers on the new route and on holds, bad scopes, and a repeated `Idempotency-Key`.
- About 18,000 pairs of a hold and a file that differ by one mark, symbol, capital, accent or digit. The only misses were bug 1's.
- 91 pairs of a date and a period, around today, month ends, leap days and the year 9999.
- 150 races between a correction and two copies of a batch's last signature, eight kills during corrections, a journal cut in half (it refuses to start), and a correction on the last release's data.
- 100,000 files of one contract in 100 full boxes. Correcting its title, signing a batch, listing, suggesting and restarting each took under a second.

## 2027-01-09, a second look, at 41a5f89

This one looked where the review above didn't, also in the built server. The code hasn't changed since, so bugs 1 to 4 are still open, and the numbers go on from there.

### Bugs

**5. Someone who joins under an email address can never be given a role.**
- Input: `POST /join` with the name "frank@example.com" gets 200, and he can log in. The administrator sends `PUT /people/frank@example.com` with `{"role":{"approver":"finance"}}`.
- Right: 200, and Frank approves for finance. README.md says that anyone may join and then be given a role, and sets no limit on names. If such names aren't wanted, it's joining that should be refused.
- Seen: 404 `not_found`, as if he had never joined, and his `GET /me` still gets 403 `no_role`. It's the same with `%40` for the @, or with his account's id. `DELETE /people/:name` gets 404 for such a name too. Nothing says why, and he has to join again under another name.
- "frank@example" and "frank@" fail too. "@frank", "frank.smith" and an address given as `ADMIN_NAME` all work.

### For the owner to decide
- **Should a hold in Thai, Japanese or Chinese stop files that merely have the same characters?** Each character counts as a word, in any order. So "มานะ" (the name Mana) holds "รายงานการประชุมประจำปี" (annual meeting minutes), and "ソニー" (Sony) holds "パナソニック 請求書" (Panasonic invoice). It looks deliberate and errs on the safe side, but README.md says only that words match whole. Hindi's vowel signs are ignored, so "राम" (Ram) holds "रोम यात्रा" (Rome trip).
- **Should a hold find a name in these ordinary forms?** "삼성" misses "삼성과의 계약" (contract with Samsung), and "أرامكو" misses "عقد لأرامكو" (contract for Aramco), since those languages join small words to a name. "US Steel" misses "U. S. Steel". "Globex, Initech" as one subject, and "Glob*", both miss "Globex". Each keeps to README.md's rule, but the hold gets 201 and doesn't stop the file.
- **Should there be a record of who had which role?** The administrator can make themselves counsel, release a hold and drop the role. The hold names them as its releaser, but no route shows past roles, and the log says neither whose role changed nor to what.
- **Should names that look alike be refused?** README.md warns of them. "Kim" and the same name with a Kelvin sign (U+212A) for its K both joined and were made witnesses, and the certificate reads as if Kim signed twice.
- **Is it acceptable that a journal which is cut short after a crash still starts?** Kill the service, and cut the last 300 bytes of records from its journal, as a bad copy might. It starts, and only logs that it removed an incomplete line. A hold and a certificate that had been confirmed were gone, and the held box was `cleared` again. After a clean stop, the same cut is refused. This is the store's way of starting, but README.md advises a backup without saying how to take one.

### Tried, with no bug found
- Upgrades from all four earlier ways of matching, each built from its own commit, with about 2,800 holds and 2,800 files of odd text. No file left a hold.
- 900,000 requests from eight callers at once: signatures for boxes and batches, moves, files' corrections, holds, releases, withdrawals and changes of role, through kills, SIGTERM and a disk that refuses writes. Each of about 3,000 certificates had just its box's files, the right signatures in order, and no hold in force. No confirmed hold or destruction was lost.
- A store that's out of memory. Holds, releases, withdrawals, dismissals and logging in still work, and it restarts.
- A second server on the same data, data behind a link or replaced while in use, each data file removed or emptied, and 58 flipped bits. Each was refused or did no harm.
- Withdrawing from, cancelling and remaking batches of 10,000 of the largest plain files, or of ordinary ones under 150 released holds. Moving and signing for full boxes of Chinese and Korean text. Each took under 2 s.
- Odd JSON for periods and scopes, odd names for members and in `ADMIN_NAME`, changing a password, logging out, an `Idempotency-Key` across a restart and a change of role, small pages, and README.md's two examples.
