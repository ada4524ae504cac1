# Hold door close server

A TCP server that reconciles hold teams' loading reports against a freighter's load plan.
