# Reviews

## 2027-01-09, at ee135a8

**No bug found.** The cases below are for the owner to decide.

### What was tried
All of it was run on the built command.
- 15,000 recorded claims on random records, and 3,251 withdrawals and rejections, against a new
  model in Python. They had ties, changes of rate, February 29, and dates and benefits on each side
  of a limit. Every line, verdict, warning, refusal and saved file agreed.
- Every capital and small letter with its counterpart, each kind of white space, odd gift ids, odd
  amounts and dates, repeated and misspelled fields, and empty, cut-short or doubled files.
- The claims file through a link or a pipe, a full disk for the output, 30 claims at once, 20
  rejections at once, and 60 runs killed at different moments. No saved claim was lost or cut short.
  A second hard link to the file becomes an old copy after `--record`.
- 1,000,000 gifts took 4 s and 1.2 GB, and 2,000 past claims on 200,000 gifts took 0.2 s. One donor
  with 20,000 gifts and 20,000 declarations took 5 s.

### For the owner to decide
Each uses the scheme in example/ and `--on 2027-01-09`. A gift is of 100 on 2026-06-01 unless it
says otherwise.

1. **Should `ALİ ÇELİK` match `Ali Çelik`?** It doesn't, though `İ` is the Turkish capital of `i`.
   With the first name on a gift and the second on its declaration, the gift has "no declaration",
   and a top-up of 25.00 that was claimed is repaid. That goes against rule 13 in NOTES.md, whose
   open questions don't name this letter. It's listed here and not as a bug because it's the same
   choice as `YILMAZ`: `İpek` would then be the same donor as `Ipek`, against rule 14.
2. **The open questions in NOTES.md cost the same.** `YILMAZ` against `Yılmaz`, `STRAUSS` against
   `Strauß`, `Siân` with its accent typed separately, and `Ann Lee` with a zero-width space each had
   25.00 repaid for "no declaration". In the last two, the report shows a name that looks right.
3. **Should a cancellation that ends no declaration be pointed out?** Take a gift and a declaration
   from `Ann Lee`, another gift from `A Lee`, and a cancellation from `A Lee` that's received on and
   applies from 2026-05-01. It's accepted, since a gift has that name, and Ann's 25.00 is claimed
   with nothing said. The same happens with the names in 1.
4. **Should a gift that's too old to claim use up the yearly limit?** Ann gave 1,000 on 2021-06-01
   with a benefit of 50, and 50,000 on 2021-09-01 with a benefit of 2,500. Only the second was
   declared and claimed. A declaration backdated to 2021-04-06 now has 12,500.00 repaid and nothing
   added. README.md says that there's no warning of this.
5. **Should a cancellation that's received after the claim's date be refused?** One mistyped as
   received on 2062-01-01 counts at once, and also ends every declaration signed before 2062. For a
   gift of 2022-06-01, the report still said "needs a new declaration" after one was added.
6. **Should a gift with no donor be listed as needing a declaration?** One of 2022-06-01 is, though
   no declaration can cover it until it's given a name.

An old copy of the claims file, a past claim that looks late, and a declaration with no gift are
left out, since the owner has settled them.
