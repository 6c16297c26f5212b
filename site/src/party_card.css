.actions { --gap: 0; flex: none }

/* Side by side, these would leave a small phone no room for the day's name. */
@media (max-width: 25rem) {
  header .actions { flex-direction: column; align-items: end }
}
