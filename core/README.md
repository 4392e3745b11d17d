# A map of core/

These modules are private, and work on symbols that have been numbered. Start with numbered.stet,
which holds rules and words, or with search.stet for a search. Each table goes from its entry point
down to the details. No modules import each other in a cycle.

A file named `…_lemmas.stet` has the longer proofs of the module that it's a part of. The modules that
are marked as proofs are never compiled.

## Rules and words

| Module | What it does |
|-|-|
| numbered | Holds rules and words, and passes each question about a word to the module that answers it. |
| excerpt | Picks out the rules that a start leads to, and numbers them afresh. |
| infinite | Decides whether a start has an infinite word, and finds the shortest seed of that word. |
| grammar | Holds the numbered rules. |
| descendants | Finds the symbols that a word leads to, for excerpts and walls. |
| period | Says which value to save when looking for a repeat, for fragments and seams. |
| expansion (proofs) | Defines full expansion, which all of the claims are written in terms of. |

## Growth

| Module | What it does |
|-|-|
| growth | Gives each symbol its class, and finds when it vanishes. |
| rates | Reads how fast each component grows. Its parts ceilings and floors prove the two bounds. |
| components | Groups the symbols that all lead to each other. |

## Reading slices and counts

| Module | What it does |
|-|-|
| tower | Holds one generation, as the rows of lengths that lead up to it. |
| window | Follows a slice down those rows. |
| cursor | Follows a position down them, and counts the symbols before it. |
| table | Works out each row from the one before. |
| leap | Passes over many rows at once, for a word that grows slowly. |
| tally | Counts a word's symbols, which is all that a leap keeps of it. |

## Fragments

| Module | What it does |
|-|-|
| fragments | Lists the fragments of a generation or of an infinite word. |
| digest | Keeps a word's fragments and its two ends, and takes those on to a later generation. |
| runs (proofs) | Says how a word's short runs of symbols decide those of its later generations. |

## Searching

A match is either inside what one symbol grows to, or across the seam between two. So a search first
makes a plan, which is the rules with the seams that matches cross.

| Module | What it does |
|-|-|
| search | Answers the three kinds of search, by choosing a scope and asking a finder. |
| scope | Says which generations a search looks at, and how late it can go. |
| plan | Cuts the rules and the start into symbols and seams. |
| followers | Chooses the generations through which each seam is followed. |
| seam | Follows one seam until it repeats, and lists the matches that cross it. |
| pool | Remembers the edges that the seams share. |
| edge | Keeps as much of one side of a seam as a match could reach, now or later. |
| wall | Finds the runs of symbols that no match can reach through, which keep edges short. |
| reach | Works out a seam's matches from how much of the pattern fits on each side. |
| scan | Finds a pattern in a word that's written out. |

It then finds matches in the plan, much as a tower finds positions in the rules.

| Module | What it does | Its counterpart |
|-|-|-|
| finder | Holds the levels that lead up to a generation. Its part descent follows matches down them. | tower, window |
| extents | Works out each level, of lengths and numbers of matches, from the one before. | table |
| stride | Passes over many levels at once. | leap |
| mix | Counts a word's symbols and seams. | tally |
| shortcuts | Skips the parts of a long rule that come before a match. | |
| matching (proofs) | Defines a search of the full expansion. | expansion |
| lull (proofs) | Says why one late generation can answer for an infinite word. | |

## The words that the claims use

- `word.stage(n)` is generation n of a word's start, written out in full.
- `word.depth()` is the generation that its tower reaches, and `word.expansion()` is that stage.
- `word.seed_stage(n)` is generation n of its seed, which is what a search looks through. A finite
  word's seed is all of its start, and an infinite word's is a beginning that leads to the same word.
