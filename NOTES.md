# Notes

## Open questions about the spec
- How often is "almost always"? We take it as all but 2% of the pairs that a rule applies to.
- How long is a "short" rule? We take it as up to two conditions and a conclusion.
- Is a pair ordered? We count two rows as one pair, whichever comes first.

## Rules that must always hold
1. The counts of supporting and breaking pairs are exactly what a plain double loop gives.
2. A pair with a missing value in one of a rule's columns neither supports it nor breaks it.
3. No rule is reported if a simpler reported rule implies it, and none is dropped as implied unless
   it really is.
4. Every exception names two real rows, and shows their own values, which do break the rule.
5. Rules are ranked by support, and no rule that qualifies is lost to a shortcut.
6. Numbers and dates are compared by their exact values, and not by how they're spelled.
