# Notes

## Rules that must always hold
"I" is a station.

1. I'm never offered a slot that's outside the frame, or that a station within two reported hops of me would also have, even a silent one, and no schedule is agreed that has such a pair.
2. My slots never change until I've acknowledged that very schedule, and so has every other station that it changes, however long any of us is silent. Nor do they change while the post's status says `held=yes`. `RETIRE` is the one exception to both.
3. A switch never comes before the frame that I acknowledged, and once it's agreed it's never moved or called off. At least a whole frame passes between the agreement and the switch.
4. After an offer's first frame, no report or priority list makes my acknowledgment stale, unless the offer would now clash, waits for a silent station or isn't needed any more.
5. I get a slot for each packet that I send or forward, or I'm told exactly how many I'm short. While I hear the node's news, waiting for another station's acknowledgment costs me no slot.
6. If we all keep to our quotas, each of my packets has a slot at every hop to the post, and my quota couldn't be larger without lowering another's. Once a switch is made, my quota is for the slots that I then use, whether or not the node can save.
7. If the priority traffic alone would make a roomy frame, as README.md defines it, and nobody is silent, no priority station whose route is `ok` is limited once the schedule has come to rest. A held schedule hasn't.
8. In a roomy frame with nobody silent, a new link moves two stations at most. Otherwise getting packets through comes first, and it can move any number. A report that calls for no change moves nobody.
9. If I'm silent, I'm told, and I can always end that while the node can save. Meanwhile I never hold up a change that can be made without me, unless I clash with another silent station.
10. Nobody else can report, acknowledge or send `BACK` in my name, and only the post can begin or end a hold.
11. What the node has confirmed survives a crash or a power failure.

## Other rules
### Requests
- After `HELLO`, spaces around a request's words don't matter, nor does a carriage return before the newline, and a number that's repeated in a list counts once.
- A caller may have several connections. The one that makes a change gets its status in the reply, and the others get it as `NEWS`.
- A report is believed however much it asks for, and never expires. A retired station joins again by reporting.

### Plans
- Slots that a station no longer needs are taken back, which it has to acknowledge like any other change.
- A relay that hasn't reported gets no slots, and is shown as short of all that it's sent. Among stations with broken routes, priority counts for nothing, and one that's on the air keeps a slot before a newcomer gets one.
- A new offer gives a station whose route is `ok` only the slots that the quotas would spend, unless it's silent.
- In a full frame, a tie between equals may leave the slots where they are. Whether a station "has a quota" goes by the running schedule, with the latest reports and priority list.
- A plan from nothing that goes around silent stations starts from just their slots, and their own shortfalls only rule it out if their routes are `ok`.
- No slots are kept free for a silent station's shortfall. An offer that waits for it may give its slots to others, since that can't be agreed without it.
- `RESUME` plans once for all that was reported during the hold, so several new links may move more than two stations.

### Offers
- Where an open offer can be replaced, it only is if it now clashes, no longer suits the needs or shares the frame fairly, or waits for a station that needn't change. Its replacement takes in all the reports that were waiting.
- An offer that has to stand is kept even if only part of it is still wanted. So a station may have to acknowledge a change that's undone after the switch.
- A link that's reported after a schedule is agreed can make it clash. Until its switch, that shows only in the `next_clash` of the stations that it changes, and the repair is offered after the switch.
- Repeating the same report or priority list doesn't make the node plan again. So a schedule or an offer that an older build shared in proportion to need stands until something else does, though it has quotas at once.

### Silences
- An ACK of the coming version ends a silence even if that version doesn't change the station, or is already agreed. An ACK of any other version doesn't.
- If a silent station comes back to an offer that also waits for other silent ones, they have the rest of that frame to answer too. Then the node goes ahead without them if it can, in a new version.
- The frames before a silence are counted by the node's clock, so they include any that it jumped over. The count also begins again after a moment when the station owed nothing, or if the clock is set back to before it began.

### A bad disk or clock
- While the node can't save, nobody becomes silent, and an offer can't be put off. A radio that has acknowledged it then stays off the slots that it's giving up, and its status doesn't count them as short.
- A switch is shown as soon as its save has succeeded or failed, and otherwise after 250 ms, or half a frame if that's shorter. Until it's saved, a status with no `next` doesn't mean that the schedule has come to rest, and an `ACK` of its version still counts as one of the coming version.
- If the node's clock is set back, a switch that has happened stays (one that isn't saved yet, only until a restart), and an open offer is made again for a nearer frame.
