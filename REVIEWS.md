# Reviews

## 2027-01-07, at 7c98fe0: no bug found

### What was tried
- **Drawn sessions.** About 4,700 sessions of 3 to 30 stations went through the negotiation, from a caller that isn't committed, with holds, silences, priority, retiring and broken routes. A separate model checked `need`, `short`, `clash` and the quotas, that each plan comes to rest and leaves no usable slot idle, and that roomy traffic all gets through. About 100,000 single changes were checked for how many stations they move.
- **Full size.** 255 stations in 1,024 slots, as a chain, a star, a tree, spokes, a grid and scattered hillsides. No request took over 0.7 s.
- **The built server.** Seven stations reported and acknowledged through 100 holds and 25 kills, and no held slot changed. Also tried: odd, long and cut-off lines, a station sending the post's commands, a second node on the same data, a linked data folder, and the last build's data. With any one saved file cut, altered or removed, the node kept its status or refused to start.
- **Not tried:** a full disk, or a real power failure. A wrong clock was tried only through the negotiation, and does what README.md says.

### For the owner to decide
Each of these was seen in the built server. README.md or NOTES.md allows it, but it could hurt. The frame has 16 slots unless it says otherwise, and the ridge is as in TICKET.md.

1. **A station whose links and demand both keep changing stops a distant clash from being repaired.** Stations 1 to 5 each send 1, to 0, 0, 1, 2 and 0, and then 3 reports `send=1 to=1 hears=1,4`. Once a frame, 5 reports `send=2 to=0 hears=0,9` or `send=1 to=0 hears=0` by turns, which has nothing to do with the clash. The others answer each offer a frame after seeing it. All 75 ACKs got `ERR stale`, and after 30 frames the post had `clashing_stations=1,2,3,4` and `silent_stations=1,2,3,4`. Only a report that changes just `send` is held back for a repair. Should one be held back whenever the repair is still free of clashes?
2. **A silent station that's back may have no way to say so.** Only an ACK of the coming version ends a silence, and a station isn't told of a version that doesn't change it. A hold makes this likely, since that's when a dead radio gets its new battery.
   - On the ridge, 1 reports `send=3 to=0` and becomes silent. The post sends `HOLD`, 1 comes back and reports `send=1 to=0`, and the post sends `RESUME`. Nothing is offered, so 30 frames later the post still has `silent_stations=1`. Stations 1 and 2 were left like that after case 1 too.
   - If 1 still wants 3, and 2 changes its `send` every 3 frames, every offer goes around 1. Though it had priority and was ready to answer, it was offered nothing for 60 frames, and stayed `short=2` with slots free. It was served once 2 stopped.
3. **`HOLD` doesn't drop an agreed switch, as the ticket says it should, and nothing shows that a hold is waiting.** This is the open question in NOTES.md. On the ridge, 1 reports `send=3 to=0` and sends `ACK 4`. The reply to `HOLD` is then the same as the status before it, so a post that reconnects can't tell that it was taken. Station 1's slots change at the switch, and `held=yes` follows. Keeping the switch looks right, since calling it off could put two radios in one slot.
4. **A radio that misses the news of a dropped offer loses slots, and the post can't see it.** On the ridge, 3 reports `send=2 to=2 hears=2`, 1 sends `ACK 4`, and the post sends `HOLD`. If 1 misses the news, README.md has it use one of its three slots until it hears more, while the node shows `slots=0,3,5 short=0`. During a hold, no more news may come. Should a radio that has acknowledged be told to ask for `STATUS` from time to time?
5. **Two silent stations that clash stop the whole hillside.** After the first clash of case 1, only 3 answers, and only the first offer. Stations 1, 3 and 4 become silent. A newcomer, 6, then acknowledges its offer of a free slot, and 20 frames later still has none.
6. **Greedy packing can leave a station off the air when all would fit.** In 11 slots, during a hold, 1 to 9 each report `send=1`, to 0, 1, 1, 0, 1, 0, 3, 3 and 0. Station 2 also hears 0, and 9 hears 8. After `RESUME` and its switch, 9 has `slots=- quota=0`. All fit if 1 has 0 to 5, 2 and 8 have 6, 3 has 7 to 9, 4 has 7, 6 has 8, and 5, 7 and 9 have 10. It's rare: a bounded search found this one among 11,000 drawn networks.

### What's called proved
Two slips were put into a copy, and all 165 claims still passed: a loop counted as reaching the post, and `HOLD` answered with `OK` but ignored while an offer was open. The program has neither. README.md now says that those two jobs are only tested.

## 2027-01-07, at 559e55f: one bug, with a disk that can't be written

This looked where the review above didn't.

### What was tried
- **A failing disk.** The built server had its writes refused by a file size limit, and its data folder removed or replaced while in use. A scenario test that isn't committed gave it a full disk. It confirmed nothing that it couldn't save, and caught up once the limit was lifted or the disk had room.
- **Connections.** News in the middle of a half-sent line, a station that's quiet for 130 s, pipelined requests and then a half-close, 500 wrong tokens from a good station's address, 20 callers that never read, and SIGTERM with 255 reports waiting. Also odd values for `TOKENS`, `--data` and the frame.
- **Stations that never come back.** About 6,800 drawn sessions went through the negotiation, from a caller that isn't committed. All came to rest, or to an offer that waits only for silent stations, and no silent station held up a packet that had free slots all the way. Unless it repaired a clash, no schedule lowered a quota for nobody's gain.
- **Repairs in full frames.** About 33,000 links that make a clash, with a search for a better repair wherever a station lost its last packet or a priority station lost any. See case 9.
- **Full size.** 1,300 drawn networks of up to 255 stations in 1,024 slots, including dense ones, loops and missing relays. No request took the negotiation over 0.8 s. The built server kept 127 stations with about 1,024 slots each over a kill. It used up to 115 MB for that, where README.md measured under 90.
- **Not tried:** a real power failure, or a disk that's really full.

### Bugs
1. **While the node can't save, quotas stay as they were before a switch that the radios have made.**
   - *Input.* In 4 slots, 1 reports `send=1 to=0 hears=0` and 2 reports `send=1 to=1 hears=1`, and each offer is acknowledged and switched. The post sends `PRIORITY 3`, 3 reports `send=3 to=0 hears=0`, and 1 and 3 send `ACK 3`. Then the disk fills, before the frame of the switch.
   - *The right answer.* The radios switch on time, so 3 has slots 0,1,3 and 1 has only slot 2. Station 3 should then have no `quota`, and 1 should have `quota=0`. README.md says that the quota for a new schedule "arrives just after the switch", and rule 10 of NOTES.md says that quotas fit the slots and couldn't be larger. NOTES.md lists what waits while the node can't save, and this isn't among them.
   - *What it did.* It went on answering with `running=2` and `phase=agreed`. Station 3 still had `quota=0`, so the priority radio sends nothing in its three slots. Station 1 had no `quota`, so it has two packets for one slot. The node logs the failure, but a caller that only listens or asks for `STATUS` sees nothing wrong except a `from` that has passed. It lasted until writes worked again, about 16 frames after the switch in the built server and 146 in the scenario test.

### For the owner to decide
These carry on from the six above, and each was seen in the built server. The frame has 16 slots unless it says otherwise, and a station hears only its next hop.

7. **One station's changing demand can keep a priority newcomer off the air, with no clash and slots to spare.** On the ridge, the post sends `PRIORITY 4`, and 4 reports `send=1 to=0`. Once a frame, 2 reports `send=2` or `send=3` by turns, and answers its offers at once. Station 4 answers each offer a frame after seeing it. All 15 of its ACKs got `ERR stale`, and after 40 frames it was silent and had `slots=-`. A new demand is only held back for the repair of a clash. Should it be for any open offer?
8. **The node's own downtime marks working radios silent, and they can stay so.** Stations 1 to 5 each send 1, to 0, 0, 1, 2 and 0, and then 3 reports `send=1 to=1 hears=1,4`. The node is killed before 3 and 4 answer, and started 10 frames later. Both are silent before they can reconnect, their `ACK 6` gets `ERR stale`, and the repair moves 1 and 2 instead. As in case 2, they're then shown nothing to acknowledge, so 30 frames later the post still has `silent_stations=3,4`. An operator could take them for dead, and retire radios that are on the air. Should the count start afresh after a restart, as it does after a hold?
9. **A greedy repair can break the order in which README.md says a full frame is shared.** README.md allows a shortfall that a perfect search would avoid, but doesn't say that the slot may then go to someone who should come later. Both cases have 8 slots, and each report's offer is switched before the next.
   - *A newcomer gets a working station's last slot,* as in 15 of the 33,000 links. After `PRIORITY 5,6,7,9`, stations 1 to 9 send 2, 0, 0, 2, 0, 2, 1, 1 and 1, to 0, 1, 1, 1, 2, 5, 3, 1 and 2. Then 5 reports that it also hears 4. The repair takes 4 off the air, and gives its slot to 8, which had none. If 5 and 9 swapped their slots, nobody would lose a packet.
   - *An ordinary station gets a priority station's slot,* as in 6 of the links. After `PRIORITY 2,3,5,7,8,10,11`, stations 1 to 11 send 0, 1, 2, 0, 1, 1, 1, 1, 0, 1 and 1, to 0, 0, 2, 2, 0, 0, 5, 1, 5, 9 and 2. Then 7 reports that it also hears 2. Station 3 drops to `quota=1`, and 6 gets its first slot, though all the priority traffic would fit without 6.
10. **`HEARS` fixes the frame for good, even `HEARS -` on a fresh node.** A start with another `--slots` is then refused, though no station has reported. It can't be retired, so the way out is an empty `--data` folder. README.md's steps for starting from one send the reports and `HEARS` again, but leave out `PRIORITY`.
