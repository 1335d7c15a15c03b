.thing-name { display: grid; white-space: normal; overflow-wrap: anywhere }
.actions { flex-wrap: nowrap; justify-content: end; --gap: 0.25rem }
