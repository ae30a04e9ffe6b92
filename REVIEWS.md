# Reviews

## 2027-01-09, at a4fcc44

All of this was seen in the built server. The people are the ticket's. Unless a case says otherwise, a file is finance's, is from 2010, has the title "Letters" and the subject "Rent", and is old enough to go.

### Bugs, worst first

**1. A hold misses a file that has the same number in some scripts' digits, and the file is destroyed.**
- Input: box b1 has one file, titled "Site ૧૨" (Gujarati for 12). Cora places a hold on "Site 12". Fay and cora approve b1, and walt and wanda witness it.
- Right: the hold lists the file, and b1 is `blocked`. NOTES.md says that "characters such as ø, ƙ, æ and ٣ match o, k, ae and 3", and Arabic, Devanagari, Bengali, Thai and Burmese digits do match.
- Seen: the hold lists nothing, and b1 is `destroyed` with the hold in force. A hold on "Site ૧૩" misses "Site 13" too.
- It's so for 52 sets of digits, including Tamil, Telugu, Kannada, Malayalam, Gurmukhi, Odia, Khmer, Lao and Tibetan. It's also so for 155 rare Latin letters with a hook, a stroke or the like, such as ɽ, ɦ and ɫ: "Gbara" misses "Gbaɽa", though "Kano" finds "Ƙano".

**2. A title that's corrected during a hold can bring back the signatures from before it.**
- Input: box b1 has f1, which names the ended contract c1, "Globex lease".
  1. Fay and cora approve b1, and walt witnesses it.
  2. Cora places a hold on "Globex", which blocks b1.
  3. Olga corrects c1 to "Acme lease", and gets 409 `held`. So she gives f1 the subjects "Rent" and "Globex", which keeps it held, and tries again. She gets 200.
  4. Cora releases the hold, and b1 awaits approval.
  5. Olga puts f1's subjects back to "Rent", and wanda witnesses b1.
- Right: b1 still awaits approval, and wanda gets 409 `not_cleared`. The hold covered f1 just as it was signed for. NOTES.md says that such a box needs fresh approvals after the release, and that a title which hides the hold ends the old signatures for good. If Olga corrects the title after step 4, it does.
- Seen: b1 is `cleared` again with all three old signatures, and wanda's destroys it. Every approval on the certificate is from before the hold. The same steps destroy a batch.

**3. Correcting a title is slow among many signed boxes and released holds, and then gets 503.**
- Input: 10,000 boxes each have one ordinary file that names c1, and are approved in 20 batches. Cora then places and releases holds of 100 two-word subjects each, which match no file. Olga corrects c1's title.
- Right: 200. NOTES.md says that 10,000 ordinary files take well under a second, and that a correction which reaches 30 s gets 422.
- Seen: 2 s after 50 such holds, 5 s after 100 and 28 s after 400. After 500, it gets 503 `unavailable` at 30 s on each try, and saves nothing. Few offices would get that far.

**4. A batch's witness from before a release is shown again.**
- Input: a batch has one box, whose file names c1, "Wonka lease". Fay and cora approve it, and walt witnesses it. Cora places a hold on "Wonka". Fay and cora withdraw from the batch. Cora releases the hold, and Olga corrects c1 to "Acme".
- Right: the batch has no witnesses. NOTES.md says that such a title ends the batch's witness for good.
- Seen: `GET /batches/:code` lists walt again. The next approval ends his signature, so nothing is destroyed by it.

### For the owner to decide
- **Should undoing a file's correction bring back signatures from before a hold?** Sign for a box, correct its file's subject to "Umbrella", hold "Umbrella", release that, and put the subject back. The box is `cleared` with its old signatures. NOTES.md says both that an undone change counts again, and that a file which a hold covered needs fresh approvals.
- **Should a released hold keep its list of files?** It goes by today's titles and descriptions. After bug 2's steps, the hold lists no files, so nothing shows that it ever covered the destroyed f1.
- **Should counsel be warned of a hold that finds nothing?** Other spellings aren't tried, as README.md says. A hold on "Aliyev" gets 201 and misses "Əliyev", whose box can then be destroyed.
- **Should counsel be able to let a correction through?** This is NOTES.md's open question. A hold that quotes a typo, "Wayne leese", makes the correction to "Wayne lease" get 409 `held`, where the ticket says 200.

### Tried, with no bug found
- Bad, odd and longest titles, each role and strangers on the new route and on holds, bad scopes, and a repeated `Idempotency-Key`.
- About 18,000 pairs of a hold and a file that differ by one mark, symbol, capital, accent or digit. The only misses were bug 1's.
- 91 pairs of a date and a period, around today, month ends, leap days and the year 9999.
- 150 races between a correction and two copies of a batch's last signature, eight kills during corrections, a journal cut in half (it refuses to start), and a correction on the last release's data.
- 100,000 files of one contract in 100 full boxes. Correcting its title, signing a batch, listing, suggesting and restarting each took under a second.
