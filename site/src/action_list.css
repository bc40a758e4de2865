li { flex-wrap: nowrap }
li > div { flex: 1; min-width: 0 }
