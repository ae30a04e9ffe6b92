# Notes

## Open questions
- **When is a box destroyed?** We read "until it is destroyed" as "right up to that moment", and take the moment to be the second witness's signature. A hold that arrives between the two witnesses still stops the box, so both should sign at the shredder, as the box goes in.
- **May a held file be moved out, so that its box can go?** We assume so. The hold follows the file, and stops the box that it's put in.
- **Who owns a box that mixes departments?** We assume that each department with a file inside has to approve.
- **What if a file has papers dated after its contract ended or its case closed?** We count its period from the later date, which keeps it longer.

## Rules that must always hold
1. A box is never approved or destroyed while any file inside is held, too young or awaiting its starting event.
2. A new hold stops even a fully approved box, and only counsel can free a file from it.
3. Nothing is destroyed unless counsel and each owning department approved exactly those files, and two different witnesses signed.
4. The certificate lists exactly the files inside at destruction.
5. A certificate is permanent. Nobody changes it, its box or its files, and no file ever drops off the register.
6. The files that we suggest moving are just those that keep their box from going.
