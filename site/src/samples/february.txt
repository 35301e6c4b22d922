INV410                      HALVORSEN MARINE SUPPLY CO.                     PAGE   1
RUN 02/28/27             STOCK VALUATION FOR FEBRUARY 2027

  ITEM      DESCRIPTION                   UNIT      ON HAND   UNIT COST        VALUE
  --------  ----------------------------  ----   ----------   ---------   ----------
WAREHOUSE: 01 NORTH QUAY                         MANAGER: R. OKAFOR
 CLASS: FASTENERS
  FB-1040   HEX BOLT M10 X 40, STAINLESS  BOX           122       18.50     2,257.00
            A4, WITH NYLON LOCK NUT
  FR-0300   COPPER RIVET 3 MM             EA     12,500,000        0.04   500,000.00
  FW-0010   FLAT WASHER M10               BOX            71        4.25       301.75
 CLASS: ROPE AND CHAIN
  RC-0808   ANCHOR CHAIN 8 MM, HOT-       M             365        7.80     2,847.00
            DIPPED GALVANIZED
            *** RECOUNT ORDERED 02/26 ***
  RP-1200   MOORING LINE 12 MM, NAVY      M             980        1.95     1,911.00
  RS-0016   BOW SHACKLE 16 MM             EA             48       11.40       547.20
  RT-0012   THIMBLE 12 MM, HEAVY          EA            288        1.10       316.80
            PATTERN, OPEN END
  RV-0010   JAW SWIVEL 10 MM              EA             50        9.75       487.50
  RX-2210   TOWING BRIDLE WITH SPLICED    EA              7      164.00     1,148.00
            EYES, CHAFE SLEEVE AND
            FLOATING PICK-UP LINE, RATED

                               CONTINUED ON NEXT PAGE
INV410                      HALVORSEN MARINE SUPPLY CO.                     PAGE   2
RUN 02/28/27             STOCK VALUATION FOR FEBRUARY 2027

  ITEM      DESCRIPTION                   UNIT      ON HAND   UNIT COST        VALUE
  --------  ----------------------------  ----   ----------   ---------   ----------
WAREHOUSE: 01 NORTH QUAY (CONTINUED)             MANAGER: R. OKAFOR
 CLASS: ROPE AND CHAIN (CONTINUED)
            TO 2,200 KG
    TOTAL WAREHOUSE 01                           12,501,931               509,816.25

WAREHOUSE: 02 DRY DOCK                           MANAGER: M. LINDQVIST
 CLASS: PAINT
  PA-2500   ANTIFOULING, SELF-POLISHING,  CAN            90       89.00     8,010.00
            OXIDE RED, 2.5 L
  PE-0750   EPOXY PRIMER 750 ML           CAN           104       24.60     2,558.40
  PV-1000   SPAR VARNISH 1 L              CAN            36       31.00     1,116.00
 CLASS: PUMPS
  BP-2000   BILGE PUMP 12 V, 2000 GPH,    EA             19      118.75     2,256.25
            WITH FLOAT SWITCH
  BP-0045   IMPELLER KIT                  EA              2-      26.30        52.60-
    TOTAL WAREHOUSE 02                                  247                13,888.05


                               CONTINUED ON NEXT PAGE
INV410                      HALVORSEN MARINE SUPPLY CO.                     PAGE   3
RUN 02/28/27             STOCK VALUATION FOR FEBRUARY 2027

  ITEM      DESCRIPTION                   UNIT      ON HAND   UNIT COST        VALUE
  --------  ----------------------------  ----   ----------   ---------   ----------
WAREHOUSE: 07 FERRY ROAD                         MANAGER: T. ABARA
 CLASS: SAFETY
  SF-0150   LIFEJACKET 150 N, AUTOMATIC,  EA             52      142.00     7,384.00
            WITH HARNESS AND SPRAY HOOD
  SF-0600   HAND FLARE, RED               PACK           81       17.25     1,397.25
  SL-0004   LIFE RAFT, 4 PERSON, IN       EA              4    1,890.00     7,560.00
            CANISTER
 CLASS: ELECTRICAL
  EC-0025   TINNED CABLE 2.5 MM           M           2,150        1.35     2,902.50
  EL-0112   MASTHEAD LIGHT, LED           EA             31       58.90     1,825.90
  ES-0100   SOLAR PANEL 100 W, FLEXIBLE,  EA             12      214.00     2,568.00
            WITH CHARGE CONTROLLER
    TOTAL WAREHOUSE 07                                2,330                23,637.65

    GRAND TOTAL                                  12,504,508               547,341.95

                               *** END OF REPORT ***
