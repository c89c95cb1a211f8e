# Notes

## Open questions
- **What did the old bulletins look like?** SPEC.md gives no layout and no codes, so this project
  made its own, which legacy/bulletins.py describes. Real ones would need their own parser.
- **Can a bulletin revise last year?** For now it can't. Its totals are for its own year, so such a
  correction would be in no printed total. A year's last weeks therefore get few corrections.
- **Was a bulletin ever reissued?** For now, two bulletins for one week are refused, since the
  second might repeat the first's footnotes, or might add to them.

## Rules that must always hold
1. My snapshot never uses a bulletin that was published after its date.
2. A district's weekly counts and unassigned corrections add up exactly to its printed total.
3. A district that failed to report never looks as if it reported zero, nor the other way round.
4. A late correction goes to the week that its footnote names, and never counts as new cases.
5. If the bulletins don't say which week some cases belong to, I'm told so, and get no guess. No
   week has a negative count.
6. I get no numbers from a bulletin whose totals the old reader reads differently.
