# holdcheck

Checks an aircraft's container load plan at every step of loading and unloading.
