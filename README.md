# Startup Time Simulator

A library for a Rust bench tool, which simulates how a crystal oscillator starts up at each corner
of supply voltage and temperature.
