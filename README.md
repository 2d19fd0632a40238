# scenarios
Behavioural programming for Stet. Each rule of a system is a small scenario that requests, awaits or blocks events, and this package runs them together.
