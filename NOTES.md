# Notes

## Open questions about the spec
- **How brief is a brief dip?** The spec gives no length. Here it is up to 5 seconds, and `--dip`
  changes that. After a longer gap, the rest of the track is a second play.
- **How low is a closed fader?** Only level 0 is closed, so a very quiet track is still reported.
- **What do the station's logs look like?** The spec gives no formats, so the program has its own,
  and real logs have to be converted to them.

## Rules that must always hold
1. A track counts only while it is playing and an open path connects it to the stream. A preview in
   headphones is never reported, and nothing that listeners heard is left out.
2. A brief fader dip never turns one play into two.
3. Tracks that overlap each keep all of their audible seconds.
4. Total airtime counts each second once: music, talk and silence add up to the time that the logs
   cover.
5. Every silence is listed, and names the closed faders or switches behind it. An open one is never
   blamed.
6. A line that can't be understood stops the report. It is never skipped.
