# Story world

A library for story engines written in C. It holds a world of rooms, containers and belongings.
