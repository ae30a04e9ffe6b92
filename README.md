# Approving records for destruction

An HTTP service that clears boxes of old records for shredding. It works out how long each file has to be kept, stops any box that a legal hold touches, and suggests which few files to move so that a box can go. Counsel and the owning departments approve, and two witnesses record the destruction in a permanent certificate. NOTES.md has the rules.

## Running it

    stet build
    ADMIN_NAME=root ADMIN_PASSWORD='a long passphrase' tmp/main

It listens on `HOST` and `PORT` (127.0.0.1:8080), and keeps its data in the folder `DATA` (data/). Anyone may join, but sees nothing until the administrator gives them a role. **Check a name with its owner before you give it a role,** since anyone may join under one that only looks like another, such as "ｆａｙ" for "fay", or under an email address that isn't theirs. Data from an earlier version is upgraded as it's read, and that version can't open it afterward, so take a backup first. Earlier versions could let a signature from before a hold count again. The first start ends those that the data still shows to be such, but it can't find one whose changes had all been undone. So have counsel look again at any cleared box that was approved before a hold's release.

This takes one box from the cellar to its certificate:

```sh
call() { curl -s -X "$2" "127.0.0.1:8080$3" ${1:+-H "Authorization: Bearer $1"} ${4:+--json "$4"}; echo; }
field() { sed -n "s/.*\"$1\":\"\([^\"]*\)\".*/\1/p"; }
admin=$(call "" POST /login '{"name":"root","password":"a long passphrase"}' | field token)
hire() {
  call "" POST /join "{\"name\":\"$1\",\"password\":\"$1's own passphrase\"}" | field token
  call $admin PUT /people/$1 "{\"role\":$2}" >&2
}

olga=$(hire olga '"officer"')
call $olga POST /departments '{"code":"finance","title":"Finance"}'
fay=$(hire fay '{"approver":"finance"}'); cora=$(hire cora '"counsel"')
walt=$(hire walt '"witness"'); wanda=$(hire wanda '"witness"')

call $olga POST /schedules '{"code":"invoices","title":"Invoices","period":{"years":7},"start":"last_date"}'
call $olga POST /boxes '{"code":"b1","storeroom":"cellar"}'
call $olga POST /boxes '{"code":"keep","storeroom":"vault"}'
for firm in acme globex; do
  call $olga POST /files '{"code":"'$firm'-2010","box":"b1","description":{"title":"Invoices",
    "department":"finance","subjects":["'$firm'"],"schedule":"invoices",
    "first_date":"2010-01-01","last_date":"2010-12-31"}}'
done

call $cora POST /holds '{"title":"Globex lawsuit","scope":{"subjects":["Globex"],"from":"2009-01-01"}}'
call $olga GET /storerooms/cellar/suggestions    # It says to move globex-2010.
call $olga POST /moves '{"files":["globex-2010"],"to":"keep"}'

sign() { call $1 POST /boxes/b1/$2 "{\"fingerprint\":\"$(call $1 GET /boxes/b1 | field fingerprint)\"}"; }
sign $fay approve; sign $cora approve; sign $walt witness; sign $wanda witness
call $olga GET /certificates/b1
```

## Clearing a storeroom as one batch

A batch is one list of boxes that each person signs once. This goes on from the commands above:

```sh
for n in 2 3 4; do
  call $olga POST /boxes '{"code":"b'$n'","storeroom":"cellar"}'
  call $olga POST /files '{"code":"acme-201'$n'","box":"b'$n'","description":{"title":"Invoices",
    "department":"finance","subjects":["acme"],"schedule":"invoices",
    "first_date":"201'$n'-01-01","last_date":"201'$n'-12-31"}}'
done

call $olga POST /batches '{"code":"jan","storeroom":"cellar"}'    # It takes b2, b3 and b4.
call $olga DELETE /batches/jan/boxes/b4                           # That one can wait.
call $fay GET '/batches?awaiting=me'
call $fay GET /batches/jan/files

sign_jan() { call $1 POST /batches/jan/$2 "{\"fingerprint\":\"$(call $1 GET /batches/jan | field fingerprint)\"}"; }
sign_jan $fay approve; sign_jan $cora approve; sign_jan $walt witness; sign_jan $wanda witness
call $olga GET /batches/jan/certificate
call $olga GET /certificates/b2
```

A batch takes the boxes that are awaiting approval or cleared and are in no other batch, in order of code, up to 500 boxes or 10,000 files. Make another for the rest. While a box is in a batch, it takes no more files, and can't be relocated, discarded or witnessed alone (409 `in_batch`).

Holds, corrections and moving files out work as ever, and **one blocked or empty box blocks the whole batch.** Take that box out. The others keep their approvals, but a witness who has signed has to sign again.

## Replacing the administrator

Stop the service, and start it on the same data with a name that nobody has joined under:

    ADMIN_NAME=ruth ADMIN_PASSWORD='another long passphrase' tmp/main

Ruth is then the only administrator, and the old one's name can never be an administrator's again. **Log in as her, and check that `GET /people` works.** If the name was already an ordinary member's or a replaced administrator's, or the password is refused, the service logs a warning and starts with nobody replaced. A start with no name replaces nobody either.

Then read that list. The roles that the old administrator gave out stay, including any that they gave themselves, until she takes them with `DELETE /people/:name`. Their account stays too, so nobody else can join under their name, and signatures, holds and certificates don't change.

Data from an earlier version may have several administrators. They all stay until a start names one of them or adds a new one. **So check `ADMIN_NAME` before you upgrade:** whoever it names becomes the only one.

## Placing a hold

A hold's subject finds a file if each of its words is in the file, in any order, case or accents. In both of them, each punctuation mark may be read as a break between words, or as if it weren't there. So "U.S. Steel" finds "US Steel", "Walmart" finds "Wal-Mart", and "Wal-Mart" finds "Walmart" and "Wal Mart". A symbol counts as punctuation too, so "Acme" finds "Acme™", and the other way round.

**A space is always a break, and words match whole.** So "Walmart" doesn't find "Wal Mart", nor "invoice" "invoices". Every word has to be there, so "Johnson and Johnson" doesn't find "Johnson & Johnson", nor "Macy's" "Macy". No other spellings are tried, so "Mueller" doesn't find "Müller", nor "C-12" "C-0012", nor "Θράκη" "Θρᾴκη". List each such variant as a subject of the hold.

**A hold ends the earlier signatures for each file that it covers, for good.** After its release, their boxes need fresh approvals, and their batches fresh witnesses, whatever is corrected, moved or undone.

## Correcting a title

    call $olga PATCH /matters/c1 '{"title":"Globex lease"}'

Holds go by the new title at once, so one on "Globex" now blocks each box and batch that has a file of that contract. Any whose holds are the same as before keeps its fingerprint and signatures, and no certificate changes.

**A correction can't take a file out of a hold in force,** even a file that's been destroyed. It gets 409 `held`, since only counsel frees a file. Keep the words that the hold needs, or have counsel place one that also finds the new title and then release the old one.

## Routes

| Who | Route | Body, or what it shows |
|-|-|-|
| Anyone | `POST /join`, `POST /login` | `name`, `password`. The reply has a bearer token |
| | `GET /healthz` | |
| Any account | `POST /password` | `password`, `new_password` |
| | `POST /logout` | |
| Administrator | `PUT /people/:name` | `role`: `"officer"`, `"counsel"`, `"witness"` or `{"approver":DEPARTMENT}` |
| | `DELETE /people/:name`, `GET /people` | |
| Officer | `POST /departments` | `code`, `title` |
| | `POST /schedules` | `code`, `title`, `period` (`{"years":N}`, `{"months":N}` or `"permanent"`), `start` (`last_date`, `contract_end` or `case_close`) |
| | `PATCH /schedules/:code` | `period` |
| | `POST /matters` | `code`, `title`, `kind` (`contract` or `case`) |
| | `PATCH /matters/:code` | The corrected `title`. It gets 409 `held` if that would take a file out of a hold in force |
| | `PUT /matters/:code/end` | `ended_on`. `DELETE` reopens the matter |
| | `POST /boxes` | `code`, `storeroom` |
| | `PATCH /boxes/:code` | `storeroom`. `DELETE` discards an empty box |
| | `POST /files` | `code`, `box`, `description` as above, with a `matter` if its schedule waits for one |
| | `PUT /files/:code/description` | The corrected description |
| | `POST /moves` | `files`, `to` |
| | `POST /batches` | `code`, `storeroom`. The reply is the batch |
| | `DELETE /batches/:code/boxes/:box` | Takes the box out. Taking out the last one cancels the batch |
| | `DELETE /batches/:code` | Cancels it, which frees its boxes and its code |
| Counsel | `POST /holds` | `title`, and a `scope` with any of `subjects`, `departments`, `from` and `to`. See [Placing a hold](#placing-a-hold) |
| | `POST /holds/:id/release` | Removes the earlier signatures for its files |
| Officer, counsel | `GET /holds`, `/holds/:id`, `/holds/:id/files` | The holds, and the files in each one's scope |
| Approver, counsel | `POST /boxes/:code/approve` | The `fingerprint` of the box as they saw it |
| | `POST /batches/:code/approve` | The batch's `fingerprint`. It approves each box that needs their role's approval |
| Witness | `POST /boxes/:code/witness` | The box's `fingerprint`. The second witness makes the certificate |
| | `POST /batches/:code/witness` | The batch's `fingerprint`. The second witness makes all of its certificates |
| A signer | `DELETE /boxes/:code/signature` | Withdraws their own signature |
| | `DELETE /batches/:code/signature` | The same, from the batch and all of its boxes |
| Any role | `GET /boxes/:code` | Its `status` (`empty`, `blocked`, `awaiting_approval` or `cleared`), signatures, `fingerprint`, each file's `obstacles`, and its `batch` if it's in one |
| | `GET /storerooms/:storeroom/boxes` | What's left there |
| | `GET /storerooms/:storeroom/suggestions` | The boxes that up to `?max_moves=3` moves would free. Files with the same `pack_with` belong together |
| | `GET /batches` | Each one's `code`, `storeroom` and `status`. With `?awaiting=me`, just those that would take the caller's signature now |
| | `GET /batches/:code` | Its `status` (`blocked`, `awaiting_approval`, `cleared` or `destroyed`), `fingerprint`, `missing_approvals`, `witnesses` and `boxes` |
| | `GET /batches/:code/files` | Each file with its `box`, box by box |
| | `GET /batches/:code/certificate` | Its `storeroom`, `destroyed_at`, `witnesses`, and `boxes` with each one's `code` and `file_count` |
| | `GET /certificates`, `/certificates/:box` | A box's certificate names its `batch`, if it had one |
| | `GET /me`, `/departments`, `/schedules`, `/matters`, `/files/:code` | |

A list comes as `items` and `next`. Pass `next` as `?from=` for the following page, and `?limit=` for up to 200 items. A refusal has an `error` code and a `message`. A write that repeats an `Idempotency-Key` header isn't done twice.

## How sure it is

**Proved** for every route, taking the store's word for what it does with rows:
- Nobody signs for a box, and it gets no certificate, while a file inside is covered by a hold in force, too young or awaiting its event. That goes by the records at that moment, whatever was approved before.
- A hold covers just the files that share a day with its dates, are in one of its departments and have each word of one of its subjects. A hold with no dates, no departments or no subjects isn't limited by them.
- A file's words are those of its title and subjects and its matter's code and title, as they now read, even in upgraded data. Punctuation inside a name doesn't hide it, whether that's in the hold or in the file.
- Only counsel places or releases a hold, under their own name and at that time, and no edit takes a file out of one that's in force, whether it's to the file or to its matter's title.
- A release leaves no saved signature on any box that was signed for with a file which the hold covers, wherever that file is now, and no witness's on that box's batch. No file has left the hold by then, and a signature that's been removed never comes back. So nothing is destroyed on a signature from before a hold covered one of its files, unless an earlier version of the service kept it.
- A box also needs fresh signatures for as long as a hold that was released after them matches one of its files.
- Only an administrator gives or takes a role, and the service never promotes an existing account to administrator. That the accounts library doesn't either, when a start gives it an old name, is only tested.
- Only the officer changes departments, schedules, matters, boxes and files, and makes or cancels batches, except that a box leaves its storeroom with its certificate. Whatever a file is made to name is registered, and stays so until its box is destroyed.
- Correcting a matter's title changes no file, schedule or other matter, nor its own code, kind or end. So it doesn't change how long a file is kept under its schedule.
- People sign only in their own role, under the name that was saved with it, and at that time. A witness signs only while every approval counts, and a later approval ends that signature.
- A second witness's signature is saved only on a certificate.
- A certificate has the signatures of counsel, each owning department and two different witnesses' accounts. Each was given while the box had exactly those contents, or for a batch's first witness, the same fingerprint. It has the time that it was made, and its box's storeroom.
- The saved certificate lists each file that was in the box, once, and no other. It never changes, nor do its files, and no file drops off the register.
- All of that holds for each box of a batch too. So a batch never destroys a box that has a file which must be kept, or that lacks an approval.
- All of a batch's boxes get their certificates in the change that saves the batch's own, or none do. That one lists exactly the boxes that are in the batch, which are those that its first witness signed for, and it never changes.
- A box is in one open batch at most, and joins it only as it's made. Until it leaves, it takes no files, stays in its storeroom, and can't be discarded or witnessed alone.

Those proofs leave two gaps:
- **Which spellings count as the same word is only tested.** That's splitting a text into words and punctuation, ignoring case and accents, reading other scripts' digits, and spelling out symbols such as ™, where rule 7 of NOTES.md has an exception. Every decimal digit is tested, and every Latin letter with a hook, a stroke or the like.
- **That a signer saw what they signed is only tested.** No proof says that an out-of-date fingerprint is refused, for any signer of a box or a batch.

The proved rules on stored data are also checked at each change, before it's saved. Three are only proved: that the words saved for matching are those of the text, that a release ends its files' signatures, and that no account is promoted.

**Proved** of the functions that the routes call. That each route passes them the right values, and sends what they return, is only tested.
- A box or batch takes a signature just when it's due: all of its files may go, and either that approval is missing, or all approvals are in and that witness hasn't signed.
- A box's saved signature counts while its contents and the signer's role are as they were.
- A batch is blocked just when one of its boxes is blocked or empty. A new one has at most 500 boxes and 10,000 files.
- The check behind a title's 409 `held` objects just when the new title would take one of the matter's files out of a hold in force.
- The moves worked out for a box are all of the files that stop it, and no others.
- A box's contents and signatures show which holds cover each file, and don't otherwise depend on what a hold is about. Only the officer and counsel can read a hold, or ask whether a correction would free a file from one. This says nothing of how long a reply takes.

**Only tested:**
- That requests and replies carry the right values, including the certificate's JSON. The server is compared with a plain model, through batches, corrections to files and titles, moves, holds, changes of role and period, passing days and crashes.
- That every route gives approvers and witnesses the same replies under two holds that cover the same files, and who else may read what.
- That a corrected title keeps the signatures of a box or batch that reads the same.
- That an old signature doesn't show while its file is held, and that a release ends no others, so an undone change counts again where no hold covered a file that was signed for.
- That any name which can join can be given a role, and have it taken away.
- That withdrawing ends the signer's own signatures, and nobody else's.
- That a file's matter is the kind, contract or case, that its schedule waits for.
- That the largest boxes and batches, and a correction for 10,000 files, are answered within a request's time and memory. NOTES.md has the exceptions. A write that's too slow gets 422, saves nothing and lets a new hold past. The slowest batch may be one of those, and is in slow/, which the gate doesn't run.
- That a new batch takes every box that it should and no other, that joining ends a box's own witness signature, and that an approval of a batch reaches every box that needs it.
- Finding a storeroom's boxes, the packing groups and fingerprints.
- That a start replaces the right administrators, all at once or not at all, and always leaves one. The server is compared with a plain model through sequences of starts, and a simulation breaks starts with kills, power cuts and disk failures.
- Reading an earlier version's data, and ending the signatures that it shows to be from before a hold.
- Races, crashes and disk failures, including that a crash never leaves part of a batch destroyed.

A search of generated requests also looks for a sequence that breaks a rule, on every route. It has 128 seeds, and the gate runs the first 32. **Run the other 96 by hand** after a change to a route or a rule. They take 30 to 90 minutes on four cores:

    sh slow/other_seeds.sh

**Checked at each change, and not proved:** that a box has at most 1,000 files.

**Taken on trust:** the server's clock, that the officer registers what's really in a box, and that the administrator gives each person one account.
