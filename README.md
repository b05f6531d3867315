# Robotic weight comparator
A simulated robot and precision balance for calibrating weights, served over TCP.
