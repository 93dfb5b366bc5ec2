# Notes

## Open questions
- **Which clock are the times on?** The spec doesn't say. A timetable is judged as if all of its times were on one clock that never goes back. A fleet that crosses a time zone, or sails in the hour that's repeated each autumn, has to write its times in one offset, such as UTC.
- **Must a new timetable pick up where the last one left the boats?** Each one is judged alone, from the starting ports that it gives, since a new timetable may replace days that the old one covered.

## Rules that must always hold
1. A reader sees one whole timetable for as long as it runs, whatever is published, rolled back or cleaned up meanwhile.
2. If the publisher is killed, or the power fails, the live timetable is the old one or the new one, and never a part of either.
3. No timetable goes live that has a boat in two places at once, or leaving a port it never reached, before midnight or after it.
4. A sound timetable is accepted. One that's turned away has its offending sailings named, and the live one stays as it was.
5. Cleanup never removes the live timetable, a spare, or one that somebody holds. It removes the old ones that nobody holds, and names the processes that keep the rest.
6. A rollback goes to the timetable that was live before this one was published, and never to one that was withdrawn or never went live.
