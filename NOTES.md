# Notes

## Open questions
- Does "which researchers hold the material" mean the material of the stretches at their limit, or of the whole core? Curators can ask for either.
- May a cut be undone, as when a sample comes back or was approved by mistake? The spec doesn't say. Cut rock can't be put back, so for now a cut counts for good.
- May a curator ask for samples too? For now, no. Someone who does both jobs needs two accounts, and nothing knows that those are one person.

## Rules that must always hold
1. At least half the cross section stays archived at every depth of every core, even when curators approve at the same moment.
2. An approval that fits is never refused. Exactly half may be taken, and cuts that only touch end to end don't overlap.
3. A refusal names exactly the depths that would go over, and changes nothing.
4. A researcher sees only their own requests.
5. A researcher can never approve or decline a request.
6. A request is decided once. An approved one has exactly one cut, of just what was asked for, and that cut is never changed or lost.
7. The stretches reported as at their limit are exactly those with half taken, and their holders are exactly the researchers with a cut there.
