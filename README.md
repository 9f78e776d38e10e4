# thrash
Replays workers' memory traces, to find how many of them a server can bear before paging overwhelms it.
