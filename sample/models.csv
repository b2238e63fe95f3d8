file,lod,polygons,contains
cranium_lod0.glb,0,182000,Cranium
cranium_lod1.glb,1,45500,Cranium
cranium_lod2.glb,2,11375,Cranium
mandible_lod0.glb,0,44000,Mandible
mandible_lod2.glb,2,2750,Mandible
brain_lod0.glb,0,410000,Brain
brain_lod1.glb,1,102500,Brain
sternum_lod0.glb,0,15200,Sternum
aorta_lod0.glb,0,36400,Aorta
aorta_lod1.glb,1,9100,Aorta
lung_l_lod1.glb,1,32000,Lung (left)
lung_r_lod1.glb,1,32000,Lung (right)
pancreas_lod0.glb,0,22600,Pancreas
sacrum_lod0.glb,0,38800,Sacrum
hip_bone_l_lod0.glb,0,52400,Hip bone (left)
hip_bone_r_lod0.glb,0,52400,Hip bone (right)
femur_l_lod0.glb,0,48200,Femur (left)
femur_l_lod1.glb,1,12050,Femur (left)
femur_l_lod2.glb,2,3012,Femur (left)
femur_r_lod0.glb,0,48200,Femur (right)
femur_r_lod1.glb,1,12050,Femur (right)
femur_r_lod2.glb,2,3012,Femur (right)
patella_l_lod0.glb,0,6400,Patella (left)
patella_l_lod1.glb,1,1600,Patella (left)
patella_r_lod0.glb,0,6400,Patella (right)
patella_r_lod1.glb,1,1600,Patella (right)
tibia_l_lod0.glb,0,39600,Tibia (left)
tibia_l_lod1.glb,1,9900,Tibia (left)
tibia_l_lod2.glb,2,2475,Tibia (left)
tibia_r_lod0.glb,0,39600,Tibia (right)
tibia_r_lod1.glb,1,9900,Tibia (right)
tibia_r_lod2.glb,2,2475,Tibia (right)
fibula_l_lod0.glb,0,17800,Fibula (left)
fibula_l_lod1.glb,1,4450,Fibula (left)
fibula_r_lod0.glb,0,17800,Fibula (right)
fibula_r_lod1.glb,1,4450,Fibula (right)
calcaneus_l_lod0.glb,0,14200,Calcaneus (left)
calcaneus_r_lod0.glb,0,14200,Calcaneus (right)
anterior_cruciate_ligament_l_lod0.glb,0,5200,Anterior cruciate ligament (left)
anterior_cruciate_ligament_r_lod0.glb,0,5200,Anterior cruciate ligament (right)
posterior_cruciate_ligament_l_lod0.glb,0,5600,Posterior cruciate ligament (left)
posterior_cruciate_ligament_r_lod0.glb,0,5600,Posterior cruciate ligament (right)
tibial_collateral_ligament_l_lod0.glb,0,4100,Tibial collateral ligament (left)
tibial_collateral_ligament_r_lod0.glb,0,4100,Tibial collateral ligament (right)
fibular_collateral_ligament_l_lod0.glb,0,3300,Fibular collateral ligament (left)
fibular_collateral_ligament_r_lod0.glb,0,3300,Fibular collateral ligament (right)
patellar_ligament_l_lod0.glb,0,4800,Patellar ligament (left)
patellar_ligament_r_lod0.glb,0,4800,Patellar ligament (right)
medial_meniscus_l_lod0.glb,0,7400,Medial meniscus (left)
medial_meniscus_r_lod0.glb,0,7400,Medial meniscus (right)
lateral_meniscus_l_lod0.glb,0,7100,Lateral meniscus (left)
lateral_meniscus_r_lod0.glb,0,7100,Lateral meniscus (right)
rectus_femoris_l_lod0.glb,0,21000,Rectus femoris (left)
rectus_femoris_r_lod0.glb,0,21000,Rectus femoris (right)
biceps_femoris_l_lod1.glb,1,6200,Biceps femoris (left)
biceps_femoris_r_lod1.glb,1,6200,Biceps femoris (right)
semitendinosus_l_lod1.glb,1,4050,Semitendinosus (left)
semitendinosus_r_lod1.glb,1,4050,Semitendinosus (right)
popliteus_l_lod0.glb,0,8800,Popliteus (left)
popliteus_r_lod0.glb,0,8800,Popliteus (right)
gastrocnemius_l_lod0.glb,0,31000,Gastrocnemius (left)
gastrocnemius_r_lod0.glb,0,31000,Gastrocnemius (right)
femoral_artery_l_lod0.glb,0,12600,Femoral artery (left)
femoral_artery_r_lod0.glb,0,12600,Femoral artery (right)
popliteal_artery_l_lod0.glb,0,9200,Popliteal artery (left)
popliteal_artery_l_lod1.glb,1,2300,Popliteal artery (left)
popliteal_artery_r_lod0.glb,0,9200,Popliteal artery (right)
popliteal_artery_r_lod1.glb,1,2300,Popliteal artery (right)
great_saphenous_vein_l_lod0.glb,0,14400,Great saphenous vein (left)
great_saphenous_vein_r_lod0.glb,0,14400,Great saphenous vein (right)
sciatic_nerve_l_lod0.glb,0,11800,Sciatic nerve (left)
sciatic_nerve_r_lod0.glb,0,11800,Sciatic nerve (right)
common_fibular_nerve_l_lod0.glb,0,5400,Common fibular nerve (left)
common_fibular_nerve_r_lod0.glb,0,5400,Common fibular nerve (right)
humerus_l_lod0.glb,0,33600,Humerus (left)
humerus_r_lod0.glb,0,33600,Humerus (right)
biceps_brachii_l_lod0.glb,0,19400,Biceps brachii (left)
biceps_brachii_r_lod0.glb,0,19400,Biceps brachii (right)
knee_bones_l_lod0.glb,0,108800,Femur (left); Patella (left); Tibia (left); Fibula (left)
knee_bones_l_lod1.glb,1,27200,Femur (left); Patella (left); Tibia (left); Fibula (left)
knee_bones_l_lod2.glb,2,6800,Femur (left); Patella (left); Tibia (left); Fibula (left)
knee_bones_r_lod0.glb,0,108800,Femur (right); Patella (right); Tibia (right); Fibula (right)
knee_bones_r_lod1.glb,1,27200,Femur (right); Patella (right); Tibia (right); Fibula (right)
knee_bones_r_lod2.glb,2,6800,Femur (right); Patella (right); Tibia (right); Fibula (right)
cruciates_l_lod0.glb,0,10400,Anterior cruciate ligament (left); Posterior cruciate ligament (left)
cruciates_l_lod1.glb,1,2600,Anterior cruciate ligament (left); Posterior cruciate ligament (left)
cruciates_r_lod0.glb,0,10400,Anterior cruciate ligament (right); Posterior cruciate ligament (right)
cruciates_r_lod1.glb,1,2600,Anterior cruciate ligament (right); Posterior cruciate ligament (right)
knee_ligaments_l_lod0.glb,0,22400,Anterior cruciate ligament (left); Posterior cruciate ligament (left); Tibial collateral ligament (left); Fibular collateral ligament (left); Patellar ligament (left)
knee_ligaments_l_lod1.glb,1,5600,Anterior cruciate ligament (left); Posterior cruciate ligament (left); Tibial collateral ligament (left); Fibular collateral ligament (left); Patellar ligament (left)
knee_ligaments_r_lod0.glb,0,22400,Anterior cruciate ligament (right); Posterior cruciate ligament (right); Tibial collateral ligament (right); Fibular collateral ligament (right); Patellar ligament (right)
knee_ligaments_r_lod1.glb,1,5600,Anterior cruciate ligament (right); Posterior cruciate ligament (right); Tibial collateral ligament (right); Fibular collateral ligament (right); Patellar ligament (right)
knee_joint_l_lod0.glb,0,144000,Femur (left); Patella (left); Tibia (left); Fibula (left); Anterior cruciate ligament (left); Posterior cruciate ligament (left); Tibial collateral ligament (left); Fibular collateral ligament (left); Patellar ligament (left); Medial meniscus (left); Lateral meniscus (left)
knee_joint_l_lod1.glb,1,36000,Femur (left); Patella (left); Tibia (left); Fibula (left); Anterior cruciate ligament (left); Posterior cruciate ligament (left); Tibial collateral ligament (left); Fibular collateral ligament (left); Patellar ligament (left); Medial meniscus (left); Lateral meniscus (left)
knee_joint_r_lod0.glb,0,144000,Femur (right); Patella (right); Tibia (right); Fibula (right); Anterior cruciate ligament (right); Posterior cruciate ligament (right); Tibial collateral ligament (right); Fibular collateral ligament (right); Patellar ligament (right); Medial meniscus (right); Lateral meniscus (right)
knee_joint_r_lod1.glb,1,36000,Femur (right); Patella (right); Tibia (right); Fibula (right); Anterior cruciate ligament (right); Posterior cruciate ligament (right); Tibial collateral ligament (right); Fibular collateral ligament (right); Patellar ligament (right); Medial meniscus (right); Lateral meniscus (right)
leg_skeleton_l_lod1.glb,1,43600,Hip bone (left); Femur (left); Patella (left); Tibia (left); Fibula (left); Calcaneus (left)
leg_skeleton_l_lod2.glb,2,10900,Hip bone (left); Femur (left); Patella (left); Tibia (left); Fibula (left); Calcaneus (left)
leg_skeleton_r_lod1.glb,1,43600,Hip bone (right); Femur (right); Patella (right); Tibia (right); Fibula (right); Calcaneus (right)
leg_skeleton_r_lod2.glb,2,10900,Hip bone (right); Femur (right); Patella (right); Tibia (right); Fibula (right); Calcaneus (right)
quadriceps_l_lod0.glb,0,86400,Rectus femoris (left); Vastus lateralis (left); Vastus medialis (left); Vastus intermedius (left)
quadriceps_l_lod1.glb,1,21600,Rectus femoris (left); Vastus lateralis (left); Vastus medialis (left); Vastus intermedius (left)
quadriceps_r_lod0.glb,0,86400,Rectus femoris (right); Vastus lateralis (right); Vastus medialis (right); Vastus intermedius (right)
quadriceps_r_lod1.glb,1,21600,Rectus femoris (right); Vastus lateralis (right); Vastus medialis (right); Vastus intermedius (right)
popliteal_bundle_l_lod0.glb,0,27200,Popliteal artery (left); Popliteal vein (left); Tibial nerve (left)
popliteal_bundle_r_lod0.glb,0,27200,Popliteal artery (right); Popliteal vein (right); Tibial nerve (right)
heart_lod0.glb,0,240000,Left ventricle; Right ventricle; Atrium (left); Atrium (right)
heart_lod1.glb,1,60000,Left ventricle; Right ventricle; Atrium (left); Atrium (right)
