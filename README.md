# Relay Legs

A sprint coach's board for placing runners in 4 x 100 m relay teams, in a full-screen terminal.
