# Notes

## Rules that must always hold
1. No error is discarded for space while a debug message remains stored. More widely, nothing is discarded while something less severe is kept.
2. A folded run has its exact count and its first and last times, and only identical messages fold.
3. A December message received in January is dated to the year just ended.
4. No message vanishes. Each one that was taken in is either in a host's history or counted as discarded, exactly once.
5. The stored messages stay within the disk budget, and nothing is discarded while there's room.
6. What a reader has seen survives a crash or a power failure.
7. Nothing that a sender writes can forge a line of a reader's answer, or control their terminal.
