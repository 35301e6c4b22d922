INV410                      HALVORSEN MARINE SUPPLY CO.                     PAGE   1
RUN 01/31/27              STOCK VALUATION FOR JANUARY 2027

  ITEM      DESCRIPTION                   UNIT      ON HAND   UNIT COST        VALUE
  --------  ----------------------------  ----   ----------   ---------   ----------
WAREHOUSE: 01 NORTH QUAY                         MANAGER: R. OKAFOR
 CLASS: FASTENERS
  FB-1040   HEX BOLT M10 X 40, STAINLESS  BOX           140       18.50     2,590.00
            A4, WITH NYLON LOCK NUT
  FR-0300   COPPER RIVET 3 MM             EA          1,250        0.04        50.00
  FW-0010   FLAT WASHER M10               BOX            86        4.25       365.50
 CLASS: ROPE AND CHAIN
  RC-0808   ANCHOR CHAIN 8 MM, HOT-       M             420        7.80     3,276.00
            DIPPED GALVANIZED
  RP-1200   MOORING LINE 12 MM, NAVY      M           1,150        1.95     2,242.50
  RS-0016   BOW SHACKLE 16 MM             EA              6-      11.40        68.40-
  RT-0012   THIMBLE 12 MM, HEAVY          EA            310        1.10       341.00
            PATTERN, OPEN END
  RV-0010   JAW SWIVEL 10 MM              EA             54        9.75       526.50
  RW-0004   WHIPPING TWINE, WAXED         ROLL           75        3.20       240.00
  RX-2210   TOWING BRIDLE WITH SPLICED    EA              9      164.00     1,476.00
            EYES, CHAFE SLEEVE AND
            FLOATING PICK-UP LINE, RATED

                               CONTINUED ON NEXT PAGE
INV410                      HALVORSEN MARINE SUPPLY CO.                     PAGE   2
RUN 01/31/27              STOCK VALUATION FOR JANUARY 2027

  ITEM      DESCRIPTION                   UNIT      ON HAND   UNIT COST        VALUE
  --------  ----------------------------  ----   ----------   ---------   ----------
WAREHOUSE: 01 NORTH QUAY (CONTINUED)             MANAGER: R. OKAFOR
 CLASS: ROPE AND CHAIN (CONTINUED)
            TO 2,200 KG
    TOTAL WAREHOUSE 01                                3,488                11,039.10

WAREHOUSE: 02 DRY DOCK                           MANAGER: M. LINDQVIST
 CLASS: PAINT
  PA-2500   ANTIFOULING, SELF-POLISHING,  CAN            64       89.00     5,696.00
            OXIDE RED, 2.5 L
  PE-0750   EPOXY PRIMER 750 ML           CAN           118       24.60     2,902.80
  PV-1000   SPAR VARNISH 1 L              CAN             0       31.00         0.00
 CLASS: PUMPS
  BP-2000   BILGE PUMP 12 V, 2000 GPH,    EA             22      118.75     2,612.50
            WITH FLOAT SWITCH
  BP-0045   IMPELLER KIT                  EA             47       26.30     1,236.10
    TOTAL WAREHOUSE 02                                  251                12,447.40


                               CONTINUED ON NEXT PAGE
INV410                      HALVORSEN MARINE SUPPLY CO.                     PAGE   3
RUN 01/31/27              STOCK VALUATION FOR JANUARY 2027

  ITEM      DESCRIPTION                   UNIT      ON HAND   UNIT COST        VALUE
  --------  ----------------------------  ----   ----------   ---------   ----------
WAREHOUSE: 07 FERRY ROAD                         MANAGER: T. ABARA
 CLASS: SAFETY
  SF-0150   LIFEJACKET 150 N, AUTOMATIC,  EA             38      142.00     5,396.00
            WITH HARNESS AND SPRAY HOOD
  SF-0600   HAND FLARE, RED               PACK           96       17.25     1,656.00
  SL-0004   LIFE RAFT, 4 PERSON, IN       EA              3    1,890.00     5,670.00
            CANISTER
 CLASS: ELECTRICAL
  EC-0025   TINNED CABLE 2.5 MM           M           2,400        1.35     3,240.00
  EL-0112   MASTHEAD LIGHT, LED           EA             27       58.90     1,590.30
    TOTAL WAREHOUSE 07                                2,564                17,552.30

    GRAND TOTAL                                       6,303                41,038.80

                               *** END OF REPORT ***
