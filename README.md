# Fade Margin Audit

Flags the microwave links whose rain fades were deeper than their planned margin.
