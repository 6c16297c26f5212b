.actions { --gap: 0; flex: none }
