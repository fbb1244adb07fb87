# Way From the Station

Sketch the streets between a station and a school, on a full-screen terminal.
