# Carry the Pendulum

A puzzle for the terminal. Walk over small blocky planets with a pendulum that keeps its direction,
and turn its swing by choosing which corners to travel around.
