# Notes

## Rules that must always hold
1. I'm never offered a slot that's outside the frame, or that a station within two reported hops of me would also have, and no schedule is agreed that has such a pair.
2. My slots never change until I've acknowledged that very schedule, and so has every other station that it changes. `RETIRE` is the one exception.
3. A switch never comes before the frame that I acknowledged, and once it's agreed it's never moved or called off. At least a whole frame passes between the agreement and the switch.
4. I get a slot for each packet that I send or forward, or I'm told exactly how many I'm short. While I hear the node's news, waiting for another station's acknowledgment costs me no slot.
5. In a roomy frame, as README.md defines it, and with nobody silent, a new link moves two stations at most. Otherwise getting packets through comes first, and it can move any number. A report that calls for no change moves nobody.
6. What the node has confirmed survives a crash or a power failure.
7. Nobody else can report, acknowledge or send `BACK` in my name.
8. However long I'm silent, my slots don't change until I acknowledge or am retired, and nobody within two hops is issued one that I still have.
9. A silent station never holds up a change that can be made without it, unless it clashes with another silent one.
10. If we all keep to our quotas, each of my packets has a slot at every hop to the post, and my quota couldn't be larger without lowering another's.
11. If the priority traffic alone would make a roomy frame, and nobody is silent, no priority station whose route is `ok` is limited once the schedule has come to rest. A held schedule hasn't.
12. While the post's status says `held=yes`, my slots don't change, unless I'm retired.
13. Only the post can begin or end a hold.
14. After an offer's first frame, no report or priority list makes my acknowledgment stale, unless the offer would now clash, waits for a silent station or isn't needed any more.
15. If I'm silent, I'm told, and I can always end that while the node can save.
16. Once a switch is made, my quota is for the slots that I then use, whether or not the node can save.

## Other rules
- Either side's report makes a link, and so does forwarding. The post, and a station that's heard but never calls, each count as a hop.
- The post gets no slots. The negotiation is assumed to travel outside the scheduled slots.
- A relay that hasn't reported gets no slots, and is shown as short of all that it's sent. Stations behind it, or on a loop, share the slots that no whole route can use. They do so in proportion to need, whatever their priority, and one that's on the air keeps a slot before a newcomer gets one.
- Slots that a station no longer needs are taken back, which it has to acknowledge like any other change.
- Reports are believed, however much they ask for. If a plan can't meet every need, slots are given a whole route at a time, to priority stations first and then to the smallest quota. A new offer gives a station whose route is `ok` only the slots that the quotas would spend, unless it's silent.
- Priority covers a station's own packets, at every hop, and may take an ordinary station's last slot. Among equals, a station that has a quota keeps one packet before a station with none gets any. "Has a quota" goes by the running schedule, with the latest reports and priority list.
- If small changes leave a shortfall, and planning from nothing leaves none, the larger change is offered. A plan around silent stations starts from just their slots, and their own shortfalls only rule it out if their routes are `ok`.
- An offer is for 4 frames ahead, and never expires. If the last acknowledgment is late, the switch is 2 frames after it.
- An offer can't be put off while the node can't save. A radio that has acknowledged it then stays off the slots that it's giving up, and its status doesn't count them as short. Nor does a station become silent until the node can save that.
- A switch is shown as soon as its save has succeeded or failed, and otherwise after 250 ms, or half a frame if that's shorter. Until it's saved, a status with no `next` doesn't mean that the schedule has come to rest, and an `ACK` of its version still counts as one of the coming version.
- Where rule 14 doesn't protect an open offer, a report or `PRIORITY` replaces it only if it now clashes, no longer suits the needs or shares the frame as above, or waits for a station that needn't change. `RETIRE` and a new silence do so in any frame, and take in the reports that were waiting. Everyone then has to acknowledge the new version.
- An offer that rule 14 protects is only withdrawn if nothing at all needs changing. So a station may have to acknowledge a change that it no longer wants, which is undone after the switch.
- While the running schedule has a clash, neither `PRIORITY` nor a report that changes only `send` replaces the open offer, even in its first frame. Their slots are offered after the switch, or sooner if something else makes the node plan again.
- A schedule is "issued" when it's offered and when it's agreed. A link that's reported later can make it clash, and it isn't taken back. Until its switch, that shows only in the `next_clash` of the stations that it changes. The repair is offered after the switch.
- No slots are kept free for a silent station's shortfall. An offer that waits for it may give its slots to others, since that can't be agreed without it.
- An ACK of the coming version ends a silence even if that version doesn't change the station, or is already agreed. An ACK of any other version doesn't.
- The frames before a silence are counted by the node's clock, so they include any time that it ran but couldn't save, or that its clock jumped. The count starts again after a moment when the station owed nothing, or if the clock is set back to before it began.
- A schedule or an offer that an older build shared in proportion to need has quotas at once, and stands until something makes the node plan again. Repeating the same report or priority list doesn't.
- While the schedule is held, nothing is offered, even to repair a clash, and nobody becomes silent. `RESUME` plans once for all that was reported meanwhile, so several new links may move more than two stations. The frames before a silence are counted afresh from it.
- A hold that's waiting for an agreed switch survives a restart, and `RESUME` cancels it. Neither changes that switch.
- A hold, the priority list and whom the post hears don't fix the frame, and they're kept if `--slots` or `--slot-ms` changes.
- A report never expires, and a retired station joins again by reporting.
- If the node's clock is set back, a switch that has happened stays (one that isn't saved yet, only until a restart), an agreed one waits for its frame, and an open offer is made again for a nearer frame.
- A caller has 30 seconds to say HELLO, and may then stay silent for as long as it likes.
