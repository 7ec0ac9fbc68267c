/* Room for the longest verb keeps what’s beside the button still. */
button { flex: none; min-width: 6rem }
.has-subject { min-width: 8.75rem }
