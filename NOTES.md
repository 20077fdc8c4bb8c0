# Notes

## Open questions
SPEC.md is a short brief, so these were decided here.
- **Who may download?** It names no accounts, so anyone who can reach the port may fetch any file
  under the served folder. Nothing is encrypted.
- **What is a path?** Here it's one download. Each learns its capacity and reordering afresh, even
  if the same caller had one a moment ago.

## What must always hold
1. The server never sends beyond its window, whether the data is new or resent.
2. Several losses from one flight of packets cause only one slowdown.
3. A packet that was resent never supplies a round-trip measurement.
4. Acknowledging data that was never sent gains me nothing.
5. A slowdown is undone if its packets were only late, and never if one was really lost.
6. The trace explains every resend and every change of speed.
7. I get exactly the file that I asked for or an error, and nobody gets data that they didn't ask
   for or that's outside the served folder.
