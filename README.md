# Defined Terms Desk

A terminal editor for legal drafts, which keeps track of capitalized terms and their definitions.
