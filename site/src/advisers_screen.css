/* Where there's no room beside the address, the buttons go below it. */
.invited { flex-wrap: wrap; gap: 0.25rem 0.5rem }
.invited > div { flex: 1 1 min(20rem, 100% - 3rem) }
.invited small { white-space: normal }
.invited .date { white-space: nowrap }
.buttons { display: flex; margin-inline-start: auto }
