/* Where there's no room beside the address, the buttons go below it. */
.invited { flex-wrap: wrap; gap: 0.25rem 0.5rem }
.invited > div { flex: 1 1 min(20rem, 100% - 3rem) }
.buttons { display: flex; margin-inline-start: auto }

/* A row's details wrap where they'd be cut off, and its date stays in one piece. */
.list small { white-space: normal }
.date { white-space: nowrap }
