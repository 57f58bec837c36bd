# Reviews

## 2027-01-07, at 7c98fe0: no bug found

### What was tried
- **Drawn sessions.** About 4,700 sessions of 3 to 30 stations went through the negotiation, from a caller that isn't committed, with holds, silences, priority, retiring and broken routes. A separate model checked `need`, `short`, `clash` and the quotas, that each plan comes to rest and leaves no usable slot idle, and that roomy traffic all gets through. About 100,000 single changes were checked for how many stations they move.
- **Full size.** 255 stations in 1,024 slots, as a chain, a star, a tree, spokes, a grid and scattered hillsides. No request took over 0.7 s.
- **The built server.** Seven stations reported and acknowledged through 100 holds and 25 kills, and no held slot changed. Also tried: odd, long and cut-off lines, a station sending the post's commands, a second node on the same data, a linked data folder, and the last build's data. With any one saved file cut, altered or removed, the node kept its status or refused to start.
- **Not tried:** a full disk, or a real power failure. A wrong clock was tried only through the negotiation, and does what README.md says.

### For the owner to decide
Each of these was seen in the built server. README.md or NOTES.md allows it, but it could hurt. The frame has 16 slots unless it says otherwise, and the ridge is as in TICKET.md.

1. **A station whose links and demand both keep changing stops a distant clash from being repaired.** Stations 1 to 5 each send 1, to 0, 0, 1, 2 and 0, and then 3 reports `send=1 to=1 hears=1,4`. Once a frame, 5 reports `send=2 to=0 hears=0,9` or `send=1 to=0 hears=0` by turns, which has nothing to do with the clash. The others answer each offer a frame after seeing it. All 75 ACKs got `ERR stale`, and after 30 frames the post had `clashing_stations=1,2,3,4` and `silent_stations=1,2,3,4`. Only a report that changes just `send` is held back for a repair. Should one be held back whenever the repair is still free of clashes?
2. **A silent station that's back may have no way to say so.** Only an ACK of the coming version ends a silence, and a station isn't told of a version that doesn't change it. A hold makes this likely, since that's when a dead radio gets its new battery.
   - On the ridge, 1 reports `send=3 to=0` and becomes silent. The post sends `HOLD`, 1 comes back and reports `send=1 to=0`, and the post sends `RESUME`. Nothing is offered, so 30 frames later the post still has `silent_stations=1`. Stations 1 and 2 were left like that after case 1 too.
   - If 1 still wants 3, and 2 changes its `send` every 3 frames, every offer goes around 1. Though it had priority and was ready to answer, it was offered nothing for 60 frames, and stayed `short=2` with slots free. It was served once 2 stopped.
3. **`HOLD` doesn't drop an agreed switch, as the ticket says it should, and nothing shows that a hold is waiting.** This is the open question in NOTES.md. On the ridge, 1 reports `send=3 to=0` and sends `ACK 4`. The reply to `HOLD` is then the same as the status before it, so a post that reconnects can't tell that it was taken. Station 1's slots change at the switch, and `held=yes` follows. Keeping the switch looks right, since calling it off could put two radios in one slot.
4. **A radio that misses the news of a dropped offer loses slots, and the post can't see it.** On the ridge, 3 reports `send=2 to=2 hears=2`, 1 sends `ACK 4`, and the post sends `HOLD`. If 1 misses the news, README.md has it use one of its three slots until it hears more, while the node shows `slots=0,3,5 short=0`. During a hold, no more news may come. Should a radio that has acknowledged be told to ask for `STATUS` from time to time?
5. **Two silent stations that clash stop the whole hillside.** After the first clash of case 1, only 3 answers, and only the first offer. Stations 1, 3 and 4 become silent. A newcomer, 6, then acknowledges its offer of a free slot, and 20 frames later still has none.
6. **Greedy packing can leave a station off the air when all would fit.** In 11 slots, during a hold, 1 to 9 each report `send=1`, to 0, 1, 1, 0, 1, 0, 3, 3 and 0. Station 2 also hears 0, and 9 hears 8. After `RESUME` and its switch, 9 has `slots=- quota=0`. All fit if 1 has 0 to 5, 2 and 8 have 6, 3 has 7 to 9, 4 has 7, 6 has 8, and 5, 7 and 9 have 10. It's rare: a bounded search found this one among 11,000 drawn networks.

### What's called proved
Two slips were put into a copy, and all 165 claims still passed: a loop counted as reaching the post, and `HOLD` answered with `OK` but ignored while an offer was open. The program has neither. README.md now says that those two jobs are only tested.
