# An Alibi in the Fog

A storytelling game for the terminal. You invent a smuggler's night one answer at a time, and a
customs officer checks that it could have happened.
