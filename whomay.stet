// Picks the people who may take a step of a case, under same-person, different-person and
// different-team rules.

pub module

part assignment, problem, rules, workflow
