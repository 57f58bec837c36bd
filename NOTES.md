# Notes

## Open questions about the spec
- **What if a station dies while it owes an acknowledgment?** The spec lets nothing start without it, so the node waits for good. The operator can `RETIRE` it, which vouches that it's off the air and frees its slots without asking it. That's the one exception to rule 2.
- **When is a schedule "issued"?** Here it's when it's offered, and again when it's agreed. A link that's reported later can make an agreed or running schedule clash. That schedule isn't taken back, since a radio might miss the news. The clash is shown at once, and the repair is offered as soon as no agreed switch is still to come.

## Rules that must always hold
1. I'm never offered a slot that a station within two reported hops of me would also have, and no schedule is agreed that has such a pair.
2. My slots never change until I've acknowledged that very schedule, and so has every other station that it changes.
3. A switch never comes before the frame that I acknowledged, and once it's agreed it's never moved or called off.
4. I get a slot for each packet that I send or forward, or I'm told exactly how many I'm short.
5. A new link moves few stations, and a report that calls for no change moves nobody.
6. What the node has confirmed survives a crash or a power failure.
7. Nobody else can report or acknowledge in my name.
