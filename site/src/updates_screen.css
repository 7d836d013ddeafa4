.panel { overflow: hidden }
.update { flex-wrap: nowrap; align-items: start; column-gap: 0.75rem }
.unread { box-shadow: inset 3px 0 var(--primary) }
.sentence { padding-top: 0.25rem }
.unread a { font-weight: 600 }
