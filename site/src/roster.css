/* The targets are large, for wet fingers on a phone in the sun. */
.stats { grid-template-columns: repeat(3, 1fr) }
input[type=search] { width: 100%; max-width: none; min-height: 2.75rem; font-size: 1.1rem }
input[type=checkbox] { width: 1.6rem; height: 1.6rem; margin: 0; flex: none }
.list > li { padding: 0 }
label { display: flex; align-items: center; gap: 0.75rem; width: 100%; min-height: 3rem }
.name { flex: 1; font-size: 1.05rem }
.tally { flex: none; font-size: 0.85rem }

@media print {
  input[type=search] { display: none }
}
