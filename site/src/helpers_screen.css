.list small { white-space: normal; overflow-wrap: anywhere }
form p { margin: 0 }
