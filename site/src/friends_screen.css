.own-link input { flex: 1; min-width: 0 }
.invitation { overflow-wrap: anywhere }
.invitation button { padding-block: .35rem; white-space: normal }
