# Approving records for destruction

This is an HTTP service for a records officer who wants to empty a storeroom. It works out how long each file has to be kept, stops any box that a legal hold touches, and suggests which few files to move so that a box can go. Counsel and the owning departments then approve the box, and two witnesses record its destruction in a permanent certificate.

This page shows how to use the service, and [what is proved and what is only tested](#what-is-proved-and-what-is-only-tested). NOTES.md has the rules that must always hold, and the finer points.

## Running it

Build the service, and start it with a name and a password for its administrator:

```sh
stet build
ADMIN_NAME=root ADMIN_PASSWORD='a long passphrase' tmp/main
```

It listens on 127.0.0.1:8080, and keeps its data in the folder data/. Set `HOST`, `PORT` or `DATA` to change those.

Anyone may join, but sees nothing until the administrator gives them a role. **Check a name with its owner before you give it a role,** since anyone may join under one that only looks like another, such as "ｆａｙ" for "fay", or under an email address that isn't theirs.

## Destroying a box

Run these commands in a second terminal. They need curl 7.82 or later. They appoint the staff, register two files, and take one box from the cellar to its certificate. Each later example goes on from the one before, in the same terminal.

```sh
call() { curl -s -X "$2" "127.0.0.1:8080$3" ${1:+-H "Authorization: Bearer $1"} ${4:+--json "$4"}; echo; }
field() { sed -n "s/.*\"$1\":\"\([^\"]*\)\".*/\1/p"; }
admin=$(call "" POST /login '{"name":"root","password":"a long passphrase"}' | field token)
hire() {
  call "" POST /join "{\"name\":\"$1\",\"password\":\"$1's own passphrase\"}" | field token
  call $admin PUT /people/$1 "{\"role\":$2}" >&2
}

olga=$(hire olga '"officer"')
call $olga POST /departments '{"code":"finance","title":"Finance"}'
fay=$(hire fay '{"approver":"finance"}'); cora=$(hire cora '"counsel"')
walt=$(hire walt '"witness"'); wanda=$(hire wanda '"witness"')

call $olga POST /schedules '{"code":"invoices","title":"Invoices","period":{"years":7},"start":"last_date"}'
call $olga POST /boxes '{"code":"b1","storeroom":"cellar"}'
call $olga POST /boxes '{"code":"keep","storeroom":"vault"}'
for firm in acme globex; do
  call $olga POST /files '{"code":"'$firm'-2010","box":"b1","description":{"title":"Invoices",
    "department":"finance","subjects":["'$firm'"],"schedule":"invoices",
    "first_date":"2010-01-01","last_date":"2010-12-31"}}'
done

call $cora POST /holds '{"title":"Globex lawsuit","scope":{"subjects":["Globex"],"from":"2009-01-01"}}'
call $olga GET /storerooms/cellar/suggestions    # It says to move globex-2010.
call $olga POST /moves '{"files":["globex-2010"],"to":"keep"}'

sign() { call $1 POST /boxes/b1/$2 "{\"fingerprint\":\"$(call $1 GET /boxes/b1 | field fingerprint)\"}"; }
sign $fay approve; sign $cora approve; sign $walt witness; sign $wanda witness
call $olga GET /certificates/b1
```

## Clearing a storeroom as one batch

A batch is one list of boxes that each person signs once.

```sh
for n in 2 3 4; do
  call $olga POST /boxes '{"code":"b'$n'","storeroom":"cellar"}'
  call $olga POST /files '{"code":"acme-201'$n'","box":"b'$n'","description":{"title":"Invoices",
    "department":"finance","subjects":["acme"],"schedule":"invoices",
    "first_date":"201'$n'-01-01","last_date":"201'$n'-12-31"}}'
done

call $olga POST /batches '{"code":"jan","storeroom":"cellar"}'    # It takes b2, b3 and b4.
call $olga DELETE /batches/jan/boxes/b4                           # That one can wait.
call $fay GET '/batches?awaiting=me'
call $fay GET /batches/jan/files

sign_jan() { call $1 POST /batches/jan/$2 "{\"fingerprint\":\"$(call $1 GET /batches/jan | field fingerprint)\"}"; }
sign_jan $fay approve; sign_jan $cora approve; sign_jan $walt witness; sign_jan $wanda witness
call $olga GET /batches/jan/certificate
call $olga GET /certificates/b2
```

A batch takes the boxes that are awaiting approval or cleared and are in no other batch, in order of code, up to 500 boxes or 10,000 files. Make another for the rest. While a box is in a batch, it takes no more files, and can't be relocated, discarded or witnessed alone (409 `in_batch`).

Holds, corrections and moving files out work as ever, and **one blocked or empty box blocks the whole batch.** Take that box out. The others keep their approvals, but a witness who has signed has to sign again.

## Placing a hold

A hold's subject finds a file if each of its words is in the file, in any order, case or accents. In both of them, each punctuation mark may be read as a break between words, or as if it weren't there. So "U.S. Steel" finds "US Steel", "Walmart" finds "Wal-Mart", and "Wal-Mart" finds "Walmart" and "Wal Mart". A symbol counts as punctuation too, so "Acme" finds "Acme™", and the other way round.

**A space is always a break, and words match whole.** So "Walmart" doesn't find "Wal Mart", nor "invoice" "invoices". Every word has to be there, so "Johnson and Johnson" doesn't find "Johnson & Johnson", nor "Macy's" "Macy". No other spellings are tried, so "Mueller" doesn't find "Müller", nor "C-12" "C-0012", nor "Θράκη" "Θρᾴκη". List each such variant as a subject of the hold.

Some scripts match differently:
- Thai, Japanese and Chinese go by single characters, in any order, so a hold may stop more files than you meant. "ソニー" (Sony) also finds "パナソニック" (Panasonic).
- Hindi's vowel signs are ignored, so "राम" (Ram) also finds "रोम" (Rome).
- **A Korean or Arabic name isn't found through a particle that's joined to it.** "삼성" (Samsung) misses "삼성과의" (with Samsung), and "أرامكو" (Aramco) misses "لأرامكو" (for Aramco). List those forms as subjects too.

Read `GET /holds/:id/files` after you place a hold, to see that it found what you meant.

**A hold ends the earlier signatures for each file that it covers, for good.** After its release, their boxes need fresh approvals, and their batches fresh witnesses, whatever is corrected, moved or undone.

## Correcting a title

A contract or a case is called a matter, and a hold also finds a file by its matter's title. Here a misspelled title hides a file from the hold on "Globex", until the officer corrects it:

```sh
call $olga POST /matters '{"code":"c1","title":"Glboex lease","kind":"contract"}'
call $olga POST /boxes '{"code":"b5","storeroom":"cellar"}'
call $olga POST /files '{"code":"rent-2010","box":"b5","description":{"title":"Invoices",
  "department":"finance","subjects":["rent"],"schedule":"invoices","matter":"c1",
  "first_date":"2010-01-01","last_date":"2010-12-31"}}'

call $olga GET /boxes/b5 | field status    # It's awaiting_approval.
call $olga PATCH /matters/c1 '{"title":"Globex lease"}'
call $olga GET /boxes/b5 | field status    # Now it's blocked.
```

Holds go by the new title at once, for every file that names the matter, even in an open batch. A box or batch whose holds are the same as before keeps its fingerprint and signatures, and no certificate changes.

**A correction can't take a file out of a hold in force,** even a file that's been destroyed. It gets 409 `held`, since only counsel frees a file. Keep the words that the hold needs, or have counsel place one that also finds the new title and then release the old one.

## Routes

| Who | Route | Body, or what it shows |
|-|-|-|
| Anyone | `POST /join`, `POST /login` | `name`, `password`. The reply has a bearer token |
| | `GET /healthz` | |
| Any account | `POST /password` | `password`, `new_password` |
| | `POST /logout` | |
| Administrator | `PUT /people/:name` | `role`: `"officer"`, `"counsel"`, `"witness"` or `{"approver":DEPARTMENT}` |
| | `DELETE /people/:name`, `GET /people` | |
| Officer | `POST /departments` | `code`, `title` |
| | `POST /schedules` | `code`, `title`, `period` (`{"years":N}`, `{"months":N}` or `"permanent"`), `start` (`last_date`, `contract_end` or `case_close`) |
| | `PATCH /schedules/:code` | `period` |
| | `POST /matters` | `code`, `title`, `kind` (`contract` or `case`) |
| | `PATCH /matters/:code` | The corrected `title`. It gets 409 `held` if that would take a file out of a hold in force |
| | `PUT /matters/:code/end` | `ended_on`. `DELETE` reopens the matter |
| | `POST /boxes` | `code`, `storeroom` |
| | `PATCH /boxes/:code` | `storeroom`. `DELETE` discards an empty box |
| | `POST /files` | `code`, `box`, `description` as above, with a `matter` if its schedule waits for one |
| | `PUT /files/:code/description` | The corrected description |
| | `POST /moves` | `files`, `to` |
| | `POST /batches` | `code`, `storeroom`. The reply is the batch |
| | `DELETE /batches/:code/boxes/:box` | Takes the box out. Taking out the last one cancels the batch |
| | `DELETE /batches/:code` | Cancels it, which frees its boxes and its code |
| Counsel | `POST /holds` | `title`, and a `scope` with any of `subjects`, `departments`, `from` and `to`. See [Placing a hold](#placing-a-hold) |
| | `POST /holds/:id/release` | Removes the earlier signatures for its files |
| Officer, counsel | `GET /holds`, `/holds/:id`, `/holds/:id/files` | The holds, and the files in each one's scope |
| Approver, counsel | `POST /boxes/:code/approve` | The `fingerprint` of the box as they saw it |
| | `POST /batches/:code/approve` | The batch's `fingerprint`. It approves each box that needs their role's approval |
| Witness | `POST /boxes/:code/witness` | The box's `fingerprint`. The second witness makes the certificate |
| | `POST /batches/:code/witness` | The batch's `fingerprint`. The second witness makes all of its certificates |
| A signer | `DELETE /boxes/:code/signature` | Withdraws their own signature |
| | `DELETE /batches/:code/signature` | The same, from the batch and all of its boxes |
| Any role | `GET /boxes/:code` | Its `status` (`empty`, `blocked`, `awaiting_approval` or `cleared`), signatures, `fingerprint`, each file's `obstacles`, and its `batch` if it's in one |
| | `GET /storerooms/:storeroom/boxes` | What's left there |
| | `GET /storerooms/:storeroom/suggestions` | The boxes that up to `?max_moves=3` moves would free. Files with the same `pack_with` belong together |
| | `GET /batches` | Each one's `code`, `storeroom` and `status`. With `?awaiting=me`, just those that would take the caller's signature now |
| | `GET /batches/:code` | Its `status` (`blocked`, `awaiting_approval`, `cleared` or `destroyed`), `fingerprint`, `missing_approvals`, `witnesses` and `boxes` |
| | `GET /batches/:code/files` | Each file with its `box`, box by box |
| | `GET /batches/:code/certificate` | Its `storeroom`, `destroyed_at`, `witnesses`, and `boxes` with each one's `code` and `file_count` |
| | `GET /certificates`, `/certificates/:box` | A box's certificate names its `batch`, if it had one |
| | `GET /me`, `/departments`, `/schedules`, `/matters`, `/files/:code` | |

A list comes as `items` and `next`. Pass `next` as `?from=` for the following page, and `?limit=` for up to 200 items. A refusal has an `error` code and a `message`. A write that repeats an `Idempotency-Key` header isn't done twice.

## Taking a backup

Stop the service cleanly, with Ctrl-C or SIGTERM, and wait until it has exited. Then copy the whole data folder to a new one:

```sh
cp -Rp data ../records-backup
```

To restore it, start the service with `DATA` set to a copy of that folder.

**Don't copy the folder while the service is running, or after a crash.** A copy that's taken after a crash, and cut short, can start without its last holds and certificates, so a held box may be `cleared` again. After a crash, start the service and stop it cleanly first.

## Replacing the administrator

Stop the service, and start it on the same data with a name that nobody has joined under:

```sh
ADMIN_NAME=ruth ADMIN_PASSWORD='another long passphrase' tmp/main
```

Ruth is then the only administrator, and the old one's name can never be an administrator's again. **Log in as her, and check that `GET /people` works.** If the name was already an ordinary member's or a replaced administrator's, or the password is refused, the service logs a warning and starts with nobody replaced. A start with no name replaces nobody either.

Then read that list. The roles that the old administrator gave out stay, including any that they gave themselves, until she takes them with `DELETE /people/:name`. Their account stays too, so nobody else can join under their name, and signatures, holds and certificates don't change.

## Upgrading from an earlier version

- **Take a backup first.** Old data is upgraded as it's read, and the earlier version can't open it afterward.
- **Check `ADMIN_NAME`.** Old data may have several administrators. They all stay until a start names one of them or adds a new one, who then becomes the only one.
- **Have counsel look again at any cleared box that was approved before a hold's release.** Earlier versions could let a signature from before a hold count again. The first start ends those that the data still shows to be such, but it can't find one whose changes had all been undone.

## What is proved and what is only tested

The rules about what gets saved are proved for every route, taking the store's word for what it does with rows. Some decisions are proved only of the functions that make them, and are marked "as a function" below. **That the routes pass on the right values, in requests and in replies, is only tested.** That includes the JSON of a certificate.

Three things are taken on trust: the server's clock, that the officer registers what's really in a box, and that the administrator gives each person one account.

### Destroying a box

These are proved:
- Nobody signs for a box, and it gets no certificate, while a file inside is held, too young or awaiting its event. That goes by the records at that moment, whatever was approved before.
- People sign only in their own role, under their own name and at that time. A witness signs only while every approval counts, and a later approval ends that signature. A second witness's signature is saved only on a certificate.
- A certificate has the signatures of counsel, each owning department and two different witnesses' accounts, each given while the box had exactly those contents. For a batch's first witness, that means the same fingerprint.
- A certificate lists each file that was in the box, once, and no other, with the box's storeroom and the time. Neither it nor its files ever change, and no file drops off the register.
- As functions, a box or batch takes a signature just when it's due, and a box's signature counts while the contents and the signer's role are as they were. The suggested moves are just the files that stop a box.

**That a signer saw what they signed is only tested,** since no proof says that an out-of-date fingerprint is refused. Also only tested are working out fingerprints and packing groups, finding a storeroom's boxes, and that withdrawing ends nobody's signatures but the signer's.

### Holds

These are proved:
- A hold covers just the files that share a day with its dates, are in one of its departments and have each word of one of its subjects. A part that's left out doesn't limit it.
- A file's words are those of its title, its subjects, and its matter's code and title, as they now read, even in upgraded data. Punctuation inside a name doesn't hide it.
- Only counsel places or releases a hold, under their own name and at that time. No correction to a file or a title takes a file out of a hold in force. As a function, the check behind a title's 409 `held` objects only to one that would.
- A release removes the signatures of each box that was signed for with a file which the hold covers, and that of its batch's witness, and they never come back. So nothing is destroyed on a signature from before a hold, unless an earlier version kept it.
- A box's signatures don't count for as long as a hold that was released after them matches one of its files.
- As functions, a box's contents and signatures show which holds cover each file, and nothing of what they're about. Only the officer and counsel can read a hold, or try a correction against one. This says nothing of how long a reply takes.

**Which spellings count as the same word is only tested.** That covers splitting a text into words, case, accents, digits, other scripts, and symbols such as ™, where rule 7 of NOTES.md has an exception. It's also only tested that an old signature doesn't show while its file is held, that a release or a corrected title ends no signature that it needn't, and that no route's reply tells an approver or a witness what a hold is about.

### Batches

These are proved:
- All of the above holds for each box of a batch.
- A batch's boxes all get their certificates in the change that saves its own, or none do. That one never changes, and lists exactly the boxes that are in the batch, which are those that its first witness signed for.
- A box is in one open batch at most, and joins it only as it's made. Until it leaves, it takes no files, stays in its storeroom, and can't be discarded or witnessed alone.
- As functions, a batch is blocked just when one of its boxes is blocked or empty, and a new one has at most 500 boxes and 10,000 files.

It's only tested that a new batch takes the right boxes, that joining ends a box's own witness signature, and that an approval reaches every box that needs it.

### Who may do what

These are proved:
- Only an administrator gives or takes a role, and the service's own code never promotes an existing account to administrator.
- Only the officer changes departments, schedules, matters, boxes and files, and makes or cancels batches, except that a box leaves its storeroom with its certificate. Whatever a file is made to name is registered, and stays so until its box is destroyed.
- Correcting a matter's title changes nothing else about it, nor any file, schedule or other matter. So it doesn't change how long a file is kept.

It's only tested who may read what, that anyone who can join can be given a role and lose it, and that a file's matter is of the kind that its schedule waits for. It's also only tested that a start replaces the right administrators, all at once or not at all, always leaves one, and promotes no existing account.

### Running the service

These are only tested:
- Races, crashes and disk failures break none of the rules, and never leave part of a batch destroyed.
- The largest boxes and batches are answered within a request's time and memory, apart from the exceptions in NOTES.md. A write that's too slow gets 422, saves nothing and lets a new hold past.
- A backup reads as the service did, and an earlier version's data opens and is mended.

The service also checks the proved rules on saved data again at each change. The exceptions are that the words saved for matching are those of the text, that a release ends its files' signatures, and that no account is promoted. The limit of 1,000 files in a box is checked at each change, and isn't proved.

### Running the checks

Every change has to pass `stet prove --thorough` and `stet test --thorough --scripts`, which together take about half an hour. The tests compare the server with a plain model, through moves, corrections, holds, batches, changes of role, passing days and crashes.

They also search generated requests for a sequence that breaks a rule. **The search tries every route, but some runs of it never get a route to save a change,** and so show little about it. The report of each run names them. These are the ones that we've seen, and each has other tests:

| Route | Seeds that never save it | What tests it |
|-|-|-|
| `POST /password` | 32 to 127 | src/routes/people.tests |
| `POST /batches/:code/witness` | 80 to 127 | src/routes/batch_signing.tests, src/batch_races.tests and the model |
| `DELETE /batches/:code/boxes/:box` | 32 to 79 | src/routes/batches.tests, src/batch_races.tests and the model |

The search has 128 seeds, and the command above runs the first 32. **Run the other 96 by hand** after a change to a route or a rule, with `sh slow/other_seeds.sh`. They take 30 to 90 minutes on four cores. The slowest batch is also left to run by hand, as the top of slow/largest_batch.stet explains.
