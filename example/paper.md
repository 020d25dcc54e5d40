# Constituents of a rainforest tree

<!-- Compound 1 (quercetin) = C15H10O7 -->
<!-- Compound 2 (α-mangostin) = C24H26O6 -->

Compound **1** had the molecular formula C15H10O6, by HRESIMS.

## Quercetin (1)

HRESIMS *m/z* 303.0502 [M + H]+ (calcd for C15H11O7, 303.0949), 325.0321 [M + Na]+.
Anal. Calcd for C15H10O7·2H2O: C, 59.61; H, 4.17. Found: C, 53.11; H, 4.20.

## α-Mangostin (2)

HRMS (ESI) *m/z*: [M + H]⁺ Calcd for C₂₄H₂₆O₆ 411.1802; Found 433.1625.
