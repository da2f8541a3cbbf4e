# Reviews

## 2027-01-09, at ee135a8

**No bug found.** The cases below are for the owner to decide.

### What was tried
All of it was run on the built command.
- 15,000 recorded claims on random records, and 3,251 withdrawals and rejections, against a new
  model in Python. They had ties, changes of rate, February 29, and dates and benefits on each side
  of a limit. Every line, verdict, warning, refusal and saved file agreed.
- Every capital and small letter with its counterpart, each kind of white space, odd gift ids, odd
  amounts and dates, repeated and misspelled fields, and empty, cut-short or doubled files.
- The claims file through a link or a pipe, a full disk for the output, 30 claims at once, 20
  rejections at once, and 60 runs killed at different moments. No saved claim was lost or cut short.
  A second hard link to the file becomes an old copy after `--record`.
- 1,000,000 gifts took 4 s and 1.2 GB, and 2,000 past claims on 200,000 gifts took 0.2 s. One donor
  with 20,000 gifts and 20,000 declarations took 5 s.

### For the owner to decide
Each uses the scheme in example/ and `--on 2027-01-09`. A gift is of 100 on 2026-06-01 unless it
says otherwise.

1. **Should `ALİ ÇELİK` match `Ali Çelik`?** It doesn't, though `İ` is the Turkish capital of `i`.
   With the first name on a gift and the second on its declaration, the gift has "no declaration",
   and a top-up of 25.00 that was claimed is repaid. That goes against rule 13 in NOTES.md, whose
   open questions don't name this letter. It's listed here and not as a bug because it's the same
   choice as `YILMAZ`: `İpek` would then be the same donor as `Ipek`, against rule 14.
2. **The open questions in NOTES.md cost the same.** `YILMAZ` against `Yılmaz`, `STRAUSS` against
   `Strauß`, `Siân` with its accent typed separately, and `Ann Lee` with a zero-width space each had
   25.00 repaid for "no declaration". In the last two, the report shows a name that looks right.
3. **Should a cancellation that ends no declaration be pointed out?** Take a gift and a declaration
   from `Ann Lee`, another gift from `A Lee`, and a cancellation from `A Lee` that's received on and
   applies from 2026-05-01. It's accepted, since a gift has that name, and Ann's 25.00 is claimed
   with nothing said. The same happens with the names in 1.
4. **Should a gift that's too old to claim use up the yearly limit?** Ann gave 1,000 on 2021-06-01
   with a benefit of 50, and 50,000 on 2021-09-01 with a benefit of 2,500. Only the second was
   declared and claimed. A declaration backdated to 2021-04-06 now has 12,500.00 repaid and nothing
   added. README.md says that there's no warning of this.
5. **Should a cancellation that's received after the claim's date be refused?** One mistyped as
   received on 2062-01-01 counts at once, and also ends every declaration signed before 2062. For a
   gift of 2022-06-01, the report still said "needs a new declaration" after one was added.
6. **Should a gift with no donor be listed as needing a declaration?** One of 2022-06-01 is, though
   no declaration can cover it until it's given a name.

An old copy of the claims file, a past claim that looks late, and a declaration with no gift are
left out, since the owner has settled them.

## 2027-01-09, at ba1eb07

**No bug found.** This second review looked where the first didn't, and adds cases 7 to 13.

### What was tried
- 4,000 random sets of records, each with a past claim. The report and the JSON were the same as
  before names were matched loosely (c254f4a). No figure or verdict changed when the lists were
  shuffled, refunds and benefits split, forms entered twice and names respelled. The gifts at risk
  (in 92 sets) were just those that lost out once the declarations were really added.
- The library from another project: README.md's sample, refused changes, rejecting no gifts, and
  writing each of records, claims and a review as JSON and reading it back.
- Odd options and values, ids that look like options, Latin-1, UTF-16, half a surrogate pair, the
  two files swapped or the same, closed output, and the claims file's permissions after a save.
- The claims file replaced during 30 runs. Each time that this came before the save, the claim was
  worked out from the new file.
- On 200,000 gifts: rejecting 50,000 at once, 100,000 past claims, 200,000 cancellations, and one
  donor with all the gifts and a benefit on each. Each took under 1 s. 20,000 periods took 3 s.

### For the owner to decide
The scheme, the date and the gifts are as in the first review. Each gift is Ann's, and is declared,
unless it says otherwise.

7. **Should the report say when a repayment can never be claimed back?** 250.00 was claimed in 2021
   for a gift of 1,000 on 2021-06-01. With its declaration mistyped as `Anne`, that's repaid for "no
   declaration", and nothing says that the deadline has passed. Once that claim is sent, mending the
   name brings nothing back. A gift that old also loses its top-up if it's set to 0 and entered
   again under a new id.
8. **Should a past claim that's dated before its gift be pointed out?** A claim of 2022-07-01 has
   25.00 for `G1`. Take that gift out of the records, and give its id to Bob's declared gift of
   2026, as when a spreadsheet is renumbered. The answer is "Nothing to claim or repay", so Bob's
   25.00 is never claimed. NOTES.md says that those dates aren't compared.
9. **Should a declaration outlast a cancellation on the same day?** Ann replaces her form: the old
   one is canceled, and a new one signed, both on and from 2026-05-01. Her later gift isn't claimed,
   with nothing said, or is repaid if it was. NOTES.md has this rule, but README.md says that a
   cancellation ends "earlier" declarations.
10. **Should the spelling of an id decide which gift gets the yearly limit?** On one day, `G9` is
    50,000 with a benefit of 2,500, and `G10` is 1,000 with a benefit of 50. `G10` comes first in
    text order, so 250.00 is claimed and not 12,500.00. Only `--explain` or `--json` shows `G9`.
11. **Should a rejection be recordable after its gift was repaid?** Claim 1 adds 25.00, which the
    tax office never pays. The gift is disallowed, and claim 2 really repays it. `--reject 1` is
    then refused, as the ticket asked, so the files can't show that 25.00 is owed to us. README.md
    warns to reject first.
12. **Should the warning cover a declaration for just one of the listed gifts?** In 2022, Ann gave
    1,000 on June 1 and 50,000 on July 1, both undeclared, and 2,000 on September 1, which was
    claimed. Their benefits are 50, 2,460 and 100. Nothing is shown at risk, but declaring from
    July 1 has 500.00 repaid, as well as 12,500.00 added. README.md warns of this.
13. **Should README.md tell the library's callers to use `json.decode_strict`?** The command does.
    A caller that reads its past claims with `json.decode` gets no error when `additions` is
    misspelled, and those gifts are claimed again.
