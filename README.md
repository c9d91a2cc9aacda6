# Worn Label Recall Check

A TCP hotline dialogue that decides whether an appliance is recalled from a partly readable serial number.
